import server/scenarios { anonymous }
import ./helpers {
  accept_all, curator, developer, map_cultures, paste_pairs, squeeze_makers, three_pairs,
}
import ./main { play }

test "the crosswalks' download has a line for each old term" with scenarios {
  play(() => {
    (dev, cora) = (developer(), curator())
    _ = squeeze_makers(dev)
    id = map_cultures(dev).old_id
    paste_pairs(dev, id, three_pairs)
    accept_all(cora, id)
    expect csv.rows(cora.get("/crosswalks.csv").body, ',').map(row => row.join("|")) == [
      "Old field|New field|Old term|New term|Outcome|Old field's status",
      "Culture|Cultures|Métis||Lost|Loss accepted",
      "Culture|Cultures|Cree|First Nations|Merged|Loss accepted",
      "Culture|Cultures|Anishinaabe|First Nations|Merged|Loss accepted",
      "Culture|Cultures|Montagnais|Innu|Renamed|Loss accepted",
      "Culture|Cultures|Inuit|INUIT|Kept|Loss accepted",
    ]
    expect anonymous().get("/crosswalks.csv").status() == 401
  })
}
