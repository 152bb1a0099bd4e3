// The thing that was picked in the cutaway, and what can be done about it.
import icons { Icon }
import ../rules/frame { Part, Spot, Timber }
import ../rules/guests { refund_per_pint, soaking_pints }
import ../rules/inn { Inn, furnished_premium, wing_upkeep }
import ../rules/roof { Slate, cracking_wear, patch_seasons }
import ../rules/rooms { Room }
import ../rules/rot { Rot }
import ../rules/scene { Scene }
import ../rules/water { bucket_pints }
import ../session { Thing }
import ./order_button { BookingButton, OrderButton }
import ./words { listed, pounds }

// This takes the focus when it appears, which also scrolls it into view.
pub view CloserLook(thing: Thing, inn: Inn) {
  <section class="closer-look" tabindex="-1" autofocus>
    <div class="row">
      <h2>{title_of(thing)}</h2>
      <button class="ghost icon small end" aria-label="Put away" on.click={session.put_down()}>
        <Icon name={icons.x}/>
      </button>
    </div>
    match thing {
      :slates(slate) => <AtSlates slate={slate}/>
      :timber(timber) => <AtTimber timber={timber} inn={inn}/>
      :room(room) => <AtRoom room={room} inn={inn}/>
      :spot(spot) => <AtSpot spot={spot} inn={inn}/>
      :plot(part) => <AtPlot part={part}/>
    }
  </section>
}

fn title_of(thing: Thing) -> Text {
  match thing {
    :slates(slate) => slate.label
    :timber(timber) => timber.label
    :room(room) => room.label
    :spot(_) => "In the loft"
    :plot(part) => part.label
  }
}

// All that picked slates can say.
view SlateReport(slate: Slate, scene: Scene) {
  (roof, is_surveyed) = (scene.inn.roof, scene.inn.is_surveyed())

  <p>
    match roof.condition(slate) {
      // The wind comes before the rain, so only a survey can promise that tight slates will hold.
      :tight if not is_surveyed => {
        "Tight. They shed the rain. They shed a patch's water too, "
        "until the wind loosens them, which may be before tonight's rain."
      }
      :tight if scene.loosening.has(slate) => {
        "Tight, but the surveyor says that they'll work loose tonight. "
        "They'll keep out the rain, but not water from a patch above."
      }
      :tight => "Tight. They shed the rain, and any that a patch sends down."
      :worn => {
        "Worn. They keep out the rain, but not water from a patch above."
        if scene.failing.has(slate) {
          <b>" The surveyor says that they'll crack tonight."</b>
        } else if is_surveyed {
          " The survey finds {roof.wear_of(slate)}% wear, and slates crack at {cracking_wear}%."
        }
      }
      :cracked => "Cracked, with a gap that lets in a trickle."
      :broken => "Broken, with a hole twice the size of a crack."
      :gone => "Gone, leaving a hole three times the size of a crack."
    }
    if roof.is_patched(slate) {
      " The patch will hold for {roof.patch_left(slate).with_noun("night", "nights")}."
    }
  </p>
}

view AtSlates(slate: Slate) {
  <SlateReport slate={slate} scene={session.scene}/>
  <BookingButton order={:reslate(slate)} label="Lay new slates"/>
  <OrderButton
    order={:patch(slate)}
    label="Patch with tar"
    hint="For {patch_seasons} nights the water runs on down the roof, and gets in under any old or loose slates."
  />
}

fn rot_report(timber: Timber, amount: Rot) -> Text {
  if amount == rot.rotten {
    return "Rotted through, which makes {listed(rooms.under(timber.sag_spot()))} unsafe."
  }

  if amount >= rot.sagging {
    return "{amount}% rotten. It sags, drops its water and rots its neighbors."
  }

  if amount >= rot.rooted {
    return "{amount}% rotten, and worsening even when dry. It will sag at {rot.sagging}%."
  }

  if amount > 0 { "{amount}% rotten. At {rot.rooted}% the rot takes root." } else { "Sound oak." }
}

view AtTimber(timber: Timber, inn: Inn) {
  <p>
    if inn.known_rot(timber) is some(amount) {
      {rot_report(timber, amount)}
    } else {
      "It looks well enough from here."
    }
    if inn.water.in_timber(timber) > 0 { " It's damp from the last storm." }
  </p>
  <BookingButton
    order={:replace(timber)}
    label="Replace the timber"
    hint="The further it rots, the more this costs."
  />
}

view AtRoom(room: Room, inn: Inn) {
  <p>
    "It lets for {pounds(inn.rent_of(room))}. "
    if inn.is_unsafe(room) {
      "It can't be let until the timber that has rotted through above it is replaced."
    } else {
      "A damp guest gets {pounds(refund_per_pint)} back for each pint, up to what they paid. "
      "From {soaking_pints} pints the room is soaked, and they get it all."
    }
  </p>
  if inn.shut.has(room) {
    <OrderButton order={:reopen(room)} label="Reopen the room"/>
  } else {
    <OrderButton
      order={:shut(room)}
      label="Shut the room"
      hint="Guests take the best rooms that are open."
    />
  }
  <OrderButton
    order={:furnish(room)}
    label="Refurnish it"
    hint="Adds {pounds(furnished_premium)} to the rent, until a soaking ruins it."
  />
}

view AtSpot(spot: Spot, inn: Inn) {
  if inn.bucket_at(spot) is some(pints) {
    <p>"The bucket {rooms.place_of(spot)} holds {pints} of its {bucket_pints} pints."</p>
    <OrderButton
      order={:lift_bucket(spot)}
      label="Pick it up"
      hint="It costs nothing to set down again."
    />
  } else {
    <p>"The boards are bare {rooms.place_of(spot)}."</p>
    <OrderButton order={:place_bucket(spot)} label="Set down a bucket"/>
  }
}

view AtPlot(part: Part) {
  added = Room.all.filter(room => room.part() == part)

  <p>
    "Its bedrooms, {listed(added)}, let for {pounds(added.sum(room => Int(room.rent)))} together. "
    "It adds {pounds(wing_upkeep)} to the upkeep, and has a roof of its own to look after."
  </p>
  <BookingButton order={:build(part)} label="Build the wing"/>
}
