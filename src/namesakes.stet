// A section that keeps its parent, and a title that no sibling shares, is the same section whatever
// the other clues say. The one exception is a move of its whole wording to a parent that had no
// section of that title.
part of section_matching

// The rule goes by parents, which it may take the clues to find. So the clues go first, and if the
// rule corrects them, they start again from its corrections. That can bring the next level's to
// light.
fn Matcher.apply_rule_on_namesakes(edit self) {
  var corrected = List<Correction>()
  for _ in 0..draft.max_depth {
    corrections = @corrections(corrected)
    if corrections.is_empty() { return }
    corrected.append(corrections)

    // A section keeps the first partner that it's given. So the latest corrections go first, to
    // overrule any earlier ones, which were judged by pairs that have since been corrected.
    @start_again()
    for correction in reverse corrected { @apply(correction) }
    @follow_clues()
  }
}

// A pair that the rule calls for, as long as the old section's parent became `parent`.
data Correction { before: Index, after: Index, parent: Index }

fn Matcher.apply(edit self, correction: Correction) {
  old_parent = @before.contents.parents[correction.before]
  @join(old_parent, correction.parent)
  if @pairs.successors[old_parent] == correction.parent {
    @join(correction.before, correction.after)
  }
}

// ## The rule

// The sections, by their parents and titles.
type Titles = Owners<(Index, u64)>

fn titles_of(table_of_contents: Contents, profiles: [Profile]) -> Titles {
  var titles = Titles()
  for index in 1..profiles.size {
    titles.add((table_of_contents.parents[index], profiles[index].key(:title) else continue), index)
  }

  titles
}

// For each new section, the old one that it's taken to be.
type Origins = List<Index?>

// Returns the old section that had a new one's parent and title, if no sibling shares that title in
// either revision.
fn Matcher.namesake(self, origins: Origins, after: Index) -> Index? {
  parent = @after.contents.parents[after]
  title = try @after.profiles[after].key(:title)
  if @after.titles.sole_owner((parent, title)) is none { return none }
  @before.titles.sole_owner((try origins[parent], title))
}

// Returns the pairs that the rule calls for, where the clues have joined others.
fn Matcher.corrections(self, earlier: [Correction]) -> List<Correction> {
  var exception = Exception(self, earlier)
  var origins = copy @pairs.predecessors, found = List<Correction>()
  for after in 1..origins.size {
    before = @namesake(origins, after) else continue
    if exception.allows_move(origins, before) { continue }

    joined = @pairs.successors[before]
    partner = exception.take_missed_move(before, after) else after
    if joined == partner { continue }
    found.push(Correction { before, after: partner, parent: @after.contents.parents[after] })

    // Subsections come later, and are judged by the corrected pairs.
    if joined is some(other) and origins[other] == before { origins[other] = none }
    origins[partner] = before
  }

  found
}

// ## The exception

// Decides whether a section's whole wording moved to a parent that had no section of its title.
type Exception {
  matcher: read Matcher,
  strict_origins: Origins,
  missed: Groups,  // By wording, the new sections that such a move could explain, but no clue did.
}

fn Exception.new(matcher: Matcher, earlier: [Correction]) -> Exception {
  strict_origins = matcher.strict_origins()

  // Each is only tried once, so that two corrections can't keep undoing each other.
  tried = Set.of(earlier.map(correction => correction.after))
  missed = matcher.after.everything().filter(after => {
    is_traced =
      matcher.pairs.predecessors[after] is some(before) and matcher.is_same_wording(before, after)
    not is_traced and not tried.has(after) and matcher.is_newcomer(strict_origins, after)
  })

  Exception { matcher, strict_origins, missed: matcher.after.group(:wording, missed) }
}

// Whether the clues took an old section to have made such a move.
fn Exception.allows_move(self, origins: Origins, before: Index) -> Bool {
  after = @matcher.pairs.successors[before] else return false
  @matcher.is_same_wording(before, after)
    and @matcher.is_newcomer(origins, after)
    and @matcher.is_newcomer(@strict_origins, after)
}

// Returns where an old section moved without the clues' following it, unless its namesake still has
// its wording. No new section is returned twice.
fn Exception.take_missed_move(edit self, before: Index, namesake: Index) -> Index? {
  if @matcher.is_same_wording(before, namesake) { return none }
  edit homes = @missed.get(@matcher.before.profiles[before].wording) else return none
  homes.pop_front()
}

// Whether a new section's parent had no section of its title.
fn Matcher.is_newcomer(self, origins: Origins, after: Index) -> Bool {
  old_parent = origins[@after.contents.parents[after]] else return true
  title = @after.profiles[after].key(:title) else return true
  not @before.titles.has((old_parent, title))
}

fn Matcher.is_same_wording(self, before: Index, after: Index) -> Bool {
  @before.profiles[before].shares(:wording, @after.profiles[after])
}

// Which old section each new one would be if the rule had no exception. A move has to count as one
// under these too, or a section and a subsection of the same title that traded their bodies could
// each vouch for the other's move.
fn Matcher.strict_origins(self) -> Origins {
  var origins = copy @pairs.predecessors
  for after in 1..origins.size {
    origins[after] = @namesake(origins, after) else origins[after]
  }

  origins
}
