import server/scenarios { anonymous }
import ./campaign { Campaign, add_household, miss, play_campaign }
import ./interviews { interview, saying }

with scenarios

test "the spreadsheet has a row for each interview, and is only for coordinators" {
  play_campaign((Campaign { office, asha, okhla, b14, .. }) => {
    _ = add_household(asha, okhla, "B-15")
    miss(asha, b14, 1, :morning)
    interview(asha, b14, saying(:garbage, "=1+1"))
    lines = office.get("/answers.csv").body.lines().map(line => line.replace(`"`, ""))
    expect lines.size == 2 and lines[0].contains("Area,Adults,Missed visits,What puts")
    expect lines[1]
      == "Okhla,3,1,Burning garbage,Never,Under an hour,Never,LPG or piped gas,Collect garbage and stop the burning,'=1+1"
    expect asha.get("/answers.csv").status() == 403
    expect anonymous().get("/answers.csv").status() == 401
  })
}
