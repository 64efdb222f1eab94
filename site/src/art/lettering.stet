// A few words in one of the pens, with no paper under them.
import ../rules/style { Pen }
import ./layout { place, text_width }
import ./sheet { Writing }

pub view Lettering(text: Str, pen: Pen) {
  <svg class="lettering" viewBox="-5 -21 {text_width(text, pen) + 10.0} 30" aria-hidden="true">
    <Writing words={place(text, pen, 0.0, 0.0, 1.0)} pen={pen}/>
  </svg>
}
