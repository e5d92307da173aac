// The list of households, which is sent a page at a time to spare volunteers' mobile data.
import calls
import fields
import text_search
import extra/data_table { Query, ServerPage }
import extra/text_order
import server/backend { User }
import ../share/terms { Stage }
import ./access { Listed }
import ./doors
import ./state { State }

// `person` is whoever was drawn, or "" before the draw.
pub data Summary { id: Text, address: Text, area: Text, stage: Stage, person: Text, missed: Int }

pub Summary is fields.Fields

pub fn summary(listed: Listed) -> Summary {
  Listed { id, area_name, home } = listed
  Summary {
    id,
    address: home.address,
    area: area_name,
    stage: home.stage(),
    person: home.draw.map(draw => Text(draw.person())) else "",
    missed: home.misses.size,
  }
}

// Sorts by area and then by address, with B-9 before B-10, which is roughly the order to walk in.
pub fn walking_order(row: Summary) -> (Text, Text) {
  (text_order.sort_key(row.area), text_order.sort_key(doors.wording_of(row.address)))
}

export query list(user: User, db: State, query: Query) -> ServerPage<Summary> {
  check_size(query)
  (areas, stages) = (query.filter_values("area"), query.filter_values("stage"))
  var rows = access.households(db, user).map(summary)
  rows.retain(row => areas.is_empty() or areas.has(row.area))
  rows.retain(row => stages.is_empty() or stages.has(row.stage.name))
  words =
    query.search_words().map(word => SearchWord { typed: word, wording: doors.wording_of(word) })
  if not words.is_empty() { rows.retain(row => mentions_all(row, words)) }

  rows.sort_by(walking_order)
  order = query.order("area")
  match order.field {
    "address" => text_order.sort_by(edit rows, row => doors.wording_of(row.address))
    "stage" => rows.sort_by(row => Int(row.stage))
    "missed" => rows.sort_by(row => row.missed)
    else => {}
  }

  if order.is_descending { rows.reverse() }
  query.page_of(rows)
}

// A search has room for the longest address, area and nickname together.
const max_search = 250
const max_choices = 1000

// Reading a query takes time that grows faster than its size.
fn check_size(query: Query) {
  if query.search.char_count() > max_search {
    fail calls.invalid("Keep a search to {max_search} characters.")
  }

  if [query.filter, query.sort].any(list => list.bytes.count(byte => byte == ',') >= max_choices) {
    fail calls.invalid("Filter or sort by up to {max_choices} things at once.")
  }
}

data SearchWord { typed: Text, wording: Text }

// A search for "b14" finds "B-14".
fn mentions_all(row: Summary, words: [SearchWord]) -> Bool {
  shown: Text = "{row.address} {row.area} {row.person}"
  wording = doors.wording_of(row.address)
  words.all(word => wording.contains(word.wording) or text_search.contains(shown, word.typed))
}
