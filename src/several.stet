// Words that make a claim of each of several divisions, such as "all three divisions".
part of phrases

pub type Several = all(count: Int?) | named(List<Text>)

// The last division that was given by its name.
pub fn Scope.last_named(self) -> Text? {
  match @several {
    none => @division
    some(:all(_)) => none
    some(:named(names)) => names.last()
  }
}

fn Parser.read_several(edit self) -> Bool {
  if @parsed.named.division is not none { return false }
  (several, end) = @every_division() else @listed_divisions() else return false
  @name_division(match several {
    :all(_) => "every division"
    :named(names) => "each of {names.size} divisions"
  })

  @parsed.named.several = several
  @at = end
  true
}

// Whether the word at `at` can make a claim of each name in a list.
fn Parser.is_marker(self, at: Size) -> Bool { @terms.get(at) is some(:both | :spare(:all | :each)) }

// Reads "every division", "all divisions" or "each of our three divisions", and returns its end.
fn Parser.every_division(self) -> (Several, Size)? {
  if @terms[@at] is :among_divisions {
    is_ranked = @terms.any(term => term is :superlative(_) | :fastest(_) | :ranked | :record(_))
    if is_ranked or not @spelling(@at).starts_with("of all") { return none }
    return (:all(none), @at + 1)
  }

  :spare(word) = @terms[@at] else return none
  if word is :each | :every and @terms.get(@at + 1) is some(:division_noun) {
    return if @spelling(@at + 1) == "division" { (:all(none), @at + 2) } else { none }
  }

  if word is not :all | :each { return none }
  var at = @after(@at + 1, :link(:of)), count: Int? = none
  if @terms.get(at) is some(:quantity(quantity)) {
    count = try count_of(quantity)
    at += 1
  }

  // "All its divisions" may be the parts of one.
  written = tokens.words(@sentence[@words[@at].start..(try @words.get(at)).end])
  is_whole = @terms[at] is :spare(:divisions) | :among_divisions
    and written.last() == "divisions"
    and not written.any(each => each is "its" | "their")
  if is_whole { (:all(count), at + 1) } else { none }
}

// Reads "both Retail and Online", or the names in "Retail and Online each grew", and returns its
// end.
fn Parser.listed_divisions(edit self) -> (Several, Size)? {
  is_marked = @is_marker(@at)
  start = if is_marked { @after(@after(@at + 1, :link(:of)), :link(:during)) } else { @at }
  (names, end) = try @names_at(start)
  marker = if is_marked { @at } else { try @marker_after(end) }
  if @terms[marker] is :both and names.size > 2 { return none }

  // "All Retail and Online sales" are a sum.
  if is_marked and @terms[marker] is :spare(:all) and @terms.get(end) is some(:measure(_)) {
    return none
  }

  @marker = marker
  (:named(names), end)
}

// Reads "Retail, Online and Wholesale", and returns where it ends.
fn Parser.names_at(self, start: Size) -> (List<Text>, Size)? {
  var names = List<Text>(), at = start, end = start, is_joined = false
  while @terms.get(at) is some(:division(name)) {
    if name == figures.group or names.has(name) { return none }
    names.push(name)
    is_joined = is_joined or @terms[end..at].has(:join)
    end = at + 1
    at = @after(@after(@after(end, :pause), :join), :link(:during))
    if @terms.get(end) is not some(:pause | :join) { break }
  }

  if not is_joined { return none }
  (names, @after(end, :spare(:divisions)))
}

// Finds the "both" in "Retail and Online sales both rose", given where the names end. The one in
// "in both quarters" or "each quarter" isn't about them.
fn Parser.marker_after(self, start: Size) -> Size? {
  at = start + try @terms[start..].find_where(
    term => term is not :measure(_) | :ambiguous(_) | :period(_) | :link(:was | :during)
  )
  is_about_names = @is_marker(at)
    and @terms[at - 1] is not :link(:during)
    and (@terms.get(at + 1) is not some(:span(_) | :period(_)) or @spelling(at + 1) == "now")
  if is_about_names { at } else { none }
}
