// All that the hint can say. site/test/windows.mjs reads these rows, to see that each one fits.

pub table Advice | words: Str {
  cook_at_work   | "The cook is at work. Press on the griddle to take the red scraper."
  how_to_play    | "Tap to chop, hold to drum, and drag fast to toss. The blue scraper follows a beat later."
  chop_smaller   | "Chop it smaller first."
}

// What a customer says of a dish.
pub table Remark | words: Str {
  delighted      | "“Niyamai! The best on Galle Road.”"
  too_wet        | "“It's too wet. I didn't order soup.”"
  too_dry        | "“It's too dry. Where's my gravy?”"
  uneven         | "“Some of this needs a knife and fork.”"
  unmixed        | "“Each spoonful is a different dish.”"
  badly_browned  | "“I like it golden, on both sides.”"
}
