// The night as it goes by.
import ../rules/night { Night }
import ./news

const clock: List<Text> = ["Ten", "Eleven", "Midnight", "One", "Two", "Three", "Four", "Five"]

pub view NightWatch(night: Night, hour: Int) {
  <section>
    <h2>{night.weather.describe()}</h2>
    <progress aria-label="The night" value={hour + 1} max={clock.size}></progress>
    <ol class="watch">
      for past in 0..=hour {
        <li><b>{clock[past]}</b><span>{news.of_the_hour(night, past)}</span></li>
      }
    </ol>
  </section>
}
