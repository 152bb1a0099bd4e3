// The welcome on the first day, and the rules in full.
import widgets/dialog
import ../rules/guests { refund_per_pint, soaking_pints }
import ../rules/inn { overdraft, survey_seasons }
import ../rules/roof { patch_seasons }
import ../rules/rot
import ../rules/valuation { Rank }
import ../rules/water { bucket_pints }
import ./dialog_title { DialogTitle }
import ./words { pounds }

pub view Welcome() {
  <section class="welcome">
    <h2>"It's all yours"</h2>
    <p>
      "Your uncle has left you twelve bedrooms and this roof. You have ten years to make it good."
    </p>
    <p>
      "Pick a spot under each drip to " <b>"set a bucket"</b> ", and " <b>"hire a porter"</b>
      " to empty them. Pick any red slates or green timber to " <b>"book a repair"</b> ". "
      "It must wait: the slater and the carpenter each finish one job a season, after the night's rain."
    </p>
  </section>
}

// `children` is the list of keys.
pub view Guide(children: view(), on.close) {
  <dialog.Dialog class="roomy" aria-label="How to play" on.close={on.close()}>
    <DialogTitle title="How to play" on.close={on.close()}/>
    <div class="topics">
      <Topic title="Ten wet years">
        "Each season is played as its worst night. After forty, the inn is valued by its cash, rents and "
        "reputation, less its holes and rot. The weather, the upkeep and the price of slates all get worse, and the bank "
        "takes the inn if you owe more than {pounds(overdraft)}."
      </Topic>
      <Topic title="Water runs downhill">
        "Gales crack worn slates, and rain gets in at the red ones. At each peg it takes the steepest timber down, and where there's none it "
        "drips to the floor. Timbers that only cross don't touch. The lowest rafters lead to the gutters."
      </Topic>
      <Topic title="Buckets and porters">
        "A drip falls straight to the loft floor, past any timber below it, so set a bucket right under it. "
        "A bucket holds {bucket_pints} pints. Each porter empties one an hour, and goes most often to the "
        "worst leaks. Buckets do nothing for the timbers above them."
      </Topic>
      <Topic title="Tar and slates">
        "A patch lasts {patch_seasons} nights, and only moves the leak. The water runs down the roof, over "
        "patches and tight blue slates, and gets in under the first old ones. The wind may loosen tight slates "
        "before the night's rain, and with a survey they say so when they're picked. New slates end a leak."
      </Topic>
      <Topic title="Waiting for repairs">
        "New slates join the slater's list, and a timber or a wing the carpenter's. You pay on booking, and "
        "the thing goes on leaking or rotting while it waits. “Do this next” moves a job to the head of its list, free."
      </Topic>
      <Topic title="After each night">
        "The carpenter finishes his first job. Then the slater finishes the first of his that he can. He passes over "
        "the side that faced the night's gale, and any rafter that sags, so book a sagging rafter before its slates."
      </Topic>
      <Topic title="Rot and inspections">
        "Wet timber rots. From {rot.rooted}% it rots even when dry, at {rot.sagging}% it sags and drips, and "
        "at {rot.rotten}% the rooms below its middle are unsafe. An inspection shows the rot and the wear, and "
        "forecasts the water for {survey_seasons} nights."
      </Topic>
      <Topic title="Guests">
        "A guest whose room gets wet has {pounds(refund_per_pint)} back for each pint, up to what they paid. "
        "From {soaking_pints} pints the room is soaked, and they have the whole rent back. Refunds "
        "cost you reputation, which is what brings guests. Once you're turning them away, build a wing."
      </Topic>
      <Topic title="The county guide">
        "Jobs that still wait at the end add what you paid for them to the inn's worth. It needs "
        "{ranks_to_earn()}. With less, it's “{Rank.leaky.title}”."
      </Topic>
    </div>
    <div class="wide-only">children()</div>
  </dialog.Dialog>
}

fn ranks_to_earn() -> Text {
  Rank.all[1..].map(rank => "{pounds(rank.least_worth)} to be “{rank.title}”").join(", or ")
}

view Topic(title: Str, children: view()) {
  <section><h3>{title}</h3><p>children()</p></section>
}
