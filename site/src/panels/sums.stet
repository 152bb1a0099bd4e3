import ./words { pounds }

// A column of amounts, of which the last is the total.
pub view Sums(lines: List<(Text, Int)>) {
  <dl class="sums">
    for (label, amount) in lines key label {
      <div><dt>{label}</dt><dd class="number">{pounds(amount)}</dd></div>
    }
  </dl>
}
