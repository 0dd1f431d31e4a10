// Players' browsers hold texts like this one. If this fails, take back the change to the layout.
pub const written_in_january_2027 =
  `{"puzzle_id":"made-030212150c081b06081a","pulls":[0],"promised":[],"others":{`
    + `"sauce":{"pulls":[1],"promised":[]},`
    + `"harvest-festival":{"pulls":[0,1,2,4],"promised":[[0,1,2,4,6,2,1,6,6,6,5,4,4,4,5]]}},`
    + `"made":{"title":"Zoë","design":{"row_count":3,"tomatoes":[{"weight":4,"ripeness":"red"},`
    + `{"weight":5,"ripeness":"orange"},{"weight":3,"ripeness":"green"},`
    + `{"weight":2,"ripeness":"green"},{"weight":6,"ripeness":"very_ripe"},`
    + `{"weight":1,"ripeness":"red"}],`
    + `"orders":[{"weight":2,"ripeness":"green"},{"weight":6,"ripeness":"red"}]},`
    + `"solution":[0,0,2],"is_par":true}}`

test "a bookmark is written just as an older page would write it" {
  bookmark = json.decode<Written>(written_in_january_2027).read()
  expect json.encode(bookmark.write()) == written_in_january_2027
}
