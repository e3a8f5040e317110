// Songs, edits and routes, put into words.
import ./crossing { Crossing }
import ./fit { Misfit }
import ./song { Phrase }
import ./whale { Whale }

pub fn describe_singing(whale: Whale) -> Text { "{whale.title} is singing…" }

pub fn describe_clicks(clicks: Int) -> Text {
  if clicks == 0 { "no clicks" } else { clicks.with_noun("click", "clicks") }
}

pub fn describe_phrase(phrase: Phrase) -> Text {
  clicks = describe_clicks(phrase.clicks)
  "{phrase.moan.description} and {clicks}" + if phrase.is_repeated { ", twice" } else { "" }
}

// What the singer at this stop did, as in "Alba dropped a click after the level hum."
pub fn describe_change(crossing: Crossing, stop: Int) -> Text {
  made = crossing.lineage.edits[stop - 1]
  before = crossing.lineage.versions[stop - 1][made.phrase].moan.description
  deed = match made.change {
    :alter_moan(moan) => "turned the {before} into {with_article(moan.description)}"
    :repeat_phrase => "repeated the phrase with the {before}"
    :drop_click => "dropped a click after the {before}"
  }

  "{crossing.route[stop].title} {deed}."
}

pub fn describe_misfit(misfit: Misfit) -> Text {
  earlier = if misfit.earlier == :elder { "the Elder" } else { misfit.earlier.title }
  "By your sketches, {misfit.later.title} can't follow {earlier}."
}

fn with_article(noun: Str) -> Text {
  if noun.starts_with("a") { "an {noun}" } else { "a {noun}" }
}
