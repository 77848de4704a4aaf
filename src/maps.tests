import ./plan { approve }
import ./samples { town_and_village }
import ./study { Neighborhood }

test "a level gets the symbol of its band" {
  levels = [-F64.infinity(), 39.99, 40.0, 49.99, 50.0, 55.0, 64.99, 65.0, 120.0]
  expect levels.map(level => level_symbol(level)) == "  ·:░▒▓██".char_list()
}

test "a change is shown wherever it's loud enough before or after" {
  expect [47.0, 49.0, 50.1, 51.0, 53.0].map(after => change_symbol(50.0, after))
    == "=-·+#".char_list()
  expect [change_symbol(30.0, 39.0), change_symbol(30.0, 41.0), change_symbol(41.0, 30.0)]
    == " #=".char_list()
}

test "north is up and east is right, and each cell's center is in that cell" (
  x: i16,
  y: i16,
  scale: u8,
) {
  var study = town_and_village()
  place = Point { x: F64(x) * F64(scale), y: F64(y) * F64(scale) }
  study.neighborhoods = [Neighborhood { name: "A", place, population: 1 }]
  grid = Grid.around(study)
  centers = grid.centers()
  expect centers[1].x > centers[0].x and centers[centers.size - 1].y <= centers[0].y
  expect every cell in 0..centers.size by 37 { grid.cell_of(centers[cell]) == cell }
  expect centers[grid.cell_of(place)].distance_to(place) < 1.12 * grid.cell_width
}

// The map's two rows are 1 km either side of the tracks. There 90 flights give 42.0 dB, 60 give
// 40.3, 40 give 38.5 and 10 give 32.5. Just west of the runway, the proposal falls short of 40.
test "the maps show the plan's allocation" {
  var study = town_and_village()
  study.neighborhoods[0].place.x = 37000.0
  study.neighborhoods[1].place.x = -37000.0
  study.neighborhoods.push(Neighborhood { ..study.neighborhoods[0], name: "Hidden", population: 9 })
  text = maps(approve(study, Exposure.of_neighborhoods(study), 8, [[[40, 60]]]))
  lines = text.lines()
  expect lines[0] == "== Map of today's levels =="
  expect lines[3]
    == "│  B                                    @····································A·│"
  expect lines[7] == "== Map of the proposed levels =="
  expect lines[10]
    == "│··B··································· @                                    A │"
  expect lines[14] == "== Map of the change =="
  expect lines[17]
    == "│##B################################### @====================================A=│"
  expect lines[22..] == [
    "North is up, and the top left corner is at x = -39000 m, y = 2000 m.",
    "Each character is 1000 m wide and 2000 m tall. A takeoff roll starts at each @.",
    "A Town  B Village",
  ]
}
