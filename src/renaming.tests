test "only the start of an identifier is replaced, once, and letter for letter" {
  renaming = Renaming { from: "oai:ጅማ:", to: "oai:etd:" }
  expect renaming.new_identifier("oai:ጅማ:123/45") == "oai:etd:123/45"
  expect renaming.new_identifier("oai:ጅማ:") == "oai:etd:"
  expect renaming.new_identifier("oai:ጅማ:oai:ጅማ:1") == "oai:etd:oai:ጅማ:1"

  other = each("oai:etd:1", "OAI:ጅማ:1", "x:oai:ጅማ:1", "oai:ጅማ")
  expect renaming.new_identifier(other) == other
}
