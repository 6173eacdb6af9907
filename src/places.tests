// Checks P8 to P10 place by place, with no merging of its own, on the text that `format` prints.
import random { Rng }
import ./books
import ./index
import ./model_markup { Form, Locator }

type Part = text | figure | table | note | numbered_note(Int)
data Place { is_roman: Bool, page: Int, part: Part }

fn places_of(locator: Locator) -> List<Place> {
  parts: List<Part> = match locator.form {
    :plain | :main => [:text]
    :figure => [:figure]
    :table => [:table]
    :note => [:note]
    :notes(numbers) =>
      List.filled_by(numbers.last - numbers.first + 1, at => Part.numbered_note(numbers.first + at))
  }

  var places = List<Place>()
  for page in locator.pages.first..=locator.pages.last {
    for part in parts {
      places.push(Place { is_roman: locator.is_roman, page, part })
    }
  }

  places
}

fn places_in(locators: [Locator]) -> List<Place> { locators.flat_map(each => places_of(each)) }

fn main_places(locators: [Locator]) -> Set<Place> {
  Set.of(places_in(locators.filter(each => each.form == :main)))
}

type Count = Int where 1 <= it <= 30

test "P8 to P10: an entry lists just its places, once, and its locators print the same again" (
  seed: u64,
  count: Count,
  options: index.Options,
) {
  var rng = random.new(seed)
  given = books.random_locators(edit rng, count)
  path: List<model_markup.Level> = [model_markup.Level { heading: "a", key: none }]
  lines = given.map(locator => model_markup.Line { path, content: :pages([locator]) })
  output = index.format(books.written(edit rng, lines), options)

  given_back = "a |" + output.trim_prefix("a,").trim_suffix("\n")
  :line(model_markup.Line { content: :pages(shown), .. }) =
    model_markup.read_line(given_back) else panic("{output} can't be read")
  listed = places_in(shown)
  expect Set.of(listed) == Set.of(places_in(given))
  expect Set.of(listed).size == listed.size
  expect main_places(shown) == main_places(given)
  expect index.format(given_back, options) == output
}
