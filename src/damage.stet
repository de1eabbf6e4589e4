// What can be wrong with a map.
pub table Damage | message: Str {
  not_a_map      | "it isn't a coverage map"
  bad_trailer    | "the map is damaged: its list of files and tests can't be read"
  wrong_size     | "the map is damaged: its size doesn't match its files and tests"
  bad_page       | "the map is damaged: a page of bits doesn't match its checksum"
  bad_rows       | "the map is damaged: a page of bits doesn't match its files and tests"
}
