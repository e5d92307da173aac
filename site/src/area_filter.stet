// Narrowing a screen to one area. An empty name is for all of them.
import extra/data_table { Query }
import ../../share/terms { Stage }
import ../../src/areas { Area }

pub view AreaFilter(choices: List<Area>, edit name: Text) {
  if choices.size > 1 or not @name.is_empty() {
    <select aria-label="Area" style.width="auto" value={edit @name}>
      <option value="">"All areas"</option>
      for area in choices { <option value={area.name}>{area.name}</option> }
    </select>
  }
}

// Returns the address of the list of households that are at this stage.
pub fn stage_link(stage: Stage, area_name: Str = "") -> Href {
  query = Query {}
    .with_filter("stage", stage.name, true)
    .with_filter("area", area_name, not area_name.is_empty())
  "/households?filter={query.filter}"
}
