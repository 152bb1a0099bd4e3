// What the slates' colors mean. It's outside the drawing, so that it can be read at any zoom.
import ../rules/roof { cracking_wear }

pub view SlateKey() {
  <section class="slate-key" aria-label="A key to the slates">
    <strong>"Slates"</strong>
    <ul>
      <li class="tight">"Tight"</li>
      <li class="worn">"Worn (they crack at {cracking_wear}%)"</li>
      <li class="holed">"Cracked, broken or gone"</li>
      <li class="tarred">"Patched"</li>
    </ul>
  </section>
}
