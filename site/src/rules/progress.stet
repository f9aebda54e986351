// The best result on each shelf that has been fired. This is what's saved.
import json { Json }
import ./levels { Level, LevelId }
import ./round { Stars }

pub data Progress { best: Map<Text, Stars> = Map() }
Progress is Json

// Reads each result by itself, so that a spoiled one is dropped alone. It's none if the text can't
// be read at all.
pub fn read(text: Str) -> Progress? {
  // Without these, one repeated name or one value that's nested too deep would fail the whole text.
  lenient = json.Options { allow_duplicates: true, keep_deeper_raw: true }
  saved = json.parse_with(text, lenient) catch _ { return none }

  // With no results to rescue, the ordinary decoder tells an empty save, such as `{}`, from one
  // that can't be read, such as `{"best":3}`. The page sets only the second aside.
  results = saved.at("best").as_object() else return json.try_decode<Progress>(text)
  var best = Map<Text, Stars>()
  for result in results {
    if json.try_decode<Stars>(result.value.json()) is some(stars) { best[result.name] = stars }
  }

  Progress { best }
}

// It's 0 for a shelf that hasn't been fired.
pub fn Progress.stars(self, saved_name: Str) -> Int {
  if @best.get(saved_name) is some(stars) { stars } else { 0 }
}

pub fn Progress.record(edit self, saved_name: Str, stars: Stars) {
  claim @stars(saved_name) == max(stars, (old self).stars(saved_name))

  // Playing one shelf never costs a star on any.
  claim every name, earned in old @best { @stars(name) >= earned }

  // Nor does it give stars to another.
  claim every name, earned in @best { name == saved_name or (old self).stars(name) == earned }

  if stars > @stars(saved_name) { @best[saved_name] = stars }
}

pub fn Progress.stars_on(self, id: LevelId) -> Int { @stars(id.saved_name()) }

pub fn Progress.first_unfired(self) -> Level? {
  try levels.all.first_where(level => @stars_on(level.id) == 0)
}
