// The color of each kind of echo. The canvas and the views both take it from here, and app.stet
// passes the fish's to the stylesheets as --fish.
import ../things { Voice }

pub table color_of(voice: Voice) -> Literal {
  :knock => "#ffb055"
  :hiss  => "#6fe08a"
  :chirp => "#7fd8ff"
  :thud  => "#b08ae0"
}
