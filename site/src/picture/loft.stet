// The buckets and the porters, who stand on the loft floor.
import ../rules/frame { Spot }
import ../rules/water { bucket_pints }
import ./layout

const bucket_height = 32

// A bucket's outline, up to a height. It's wider at the top.
fn pail(height: Int) -> Text {
  flare = F64(height) / 8.0
  "M-13 0H13L{13.0 + flare} {-height}H{-13.0 - flare}Z"
}

// `pints` is none if the spot has no bucket, and `price` is none while none can be set down.
pub view BucketSpot(spot: Spot, pints: Int?, price: Int?) {
  <g transform="translate({frame.middle_of(spot)} {layout.loft_floor(spot)})">
    <rect class="outline" x="-30" y="-52" width="60" height="52" rx="8"/>
    if pints is some(held) {
      <path class="handle" d="M-17-32a17 14 0 0 1 34 0"/>
      <path class="bucket" d={pail(bucket_height)}/>
      <path class="contents" d={pail(held * bucket_height / bucket_pints)}/>
      <path class="rim" class.full={held == bucket_pints} d={pail(bucket_height)}/>
    } else if price is some(pounds) {
      <path class="chalk" d={pail(bucket_height)} stroke-dasharray="4 4"/>
      <text class="price" y="-11">"£{pounds}"</text>
    }
  </g>
}

pub view Porter(spot: Spot, is_working: Bool) {
  <g
    class="porter"
    class.working={is_working}
    style.translate="{frame.middle_of(spot) - 27}px {layout.loft_floor(spot)}px"
  >
    <path class="legs" d="M-4 0L-2-18M5 0L2-18"/>
    <path class="coat" d="M-8-15V-31q8-8 16 0V-15Z"/>
    <path class="arm" d="M1-30l7 7l6-5"/>
    <circle cy="-42" r="7" fill="#e8b890"/>
    <circle cx="3" cy="-42" r="1"/>
    <path class="coat" d="M-7-45v-7H7v5h5v2Z"/>
  </g>
}
