// The color of each kind of echo. The canvas and the views both take it from here, and app.stet
// passes the fish's to the stylesheets as --fish.
import colors { Color, rgb }
import ../things { Voice }

pub table color_of(voice: Voice) -> Color {
  :knock => rgb(255, 176, 85)
  :hiss  => rgb(111, 224, 138)
  :chirp => rgb(127, 216, 255)
  :thud  => rgb(176, 138, 224)
}

// A canvas takes a color as text, and needs one for every mark in every frame.
const inks: List<Text> = Voice.all.map(voice => "{color_of(voice)}")

pub fn ink_of(voice: Voice) -> Str { inks[Int(voice)] }
