import ../rules/guess { full_marks }

// A score as a row of dots.
pub view Pips(score: Int, out_of: Int = full_marks) {
  <span class="pips" role="img" aria-label="{score} of {out_of}">
    for pip in 0..out_of { <i class.lit={pip < score}></i> }
  </span>
}
