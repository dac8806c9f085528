// A section that keeps its parent, and a title that no sibling shares, is the same section whatever
// the other clues say. The one exception is a move of its whole wording to a parent that had no
// section of that title.
part of section_matching

// The rule goes by parents, which it may take the clues to find. So the clues go first, and if the
// rule corrects them, they start again from its corrections. That can bring the next level's to
// light.
fn Matcher.apply_rule_on_namesakes(edit self) {
  var corrected = List<Correction>()
  for _ in 0..draft.max_depth {
    corrections = @corrections(corrected)
    if corrections.is_empty() { return }
    corrected.append(corrections)

    // A section keeps the first partner that it's given. So the latest corrections go first, to
    // overrule any earlier ones, which were judged by pairs that have since been corrected.
    @start_again()
    for correction in reverse corrected { @apply(correction) }
    @follow_clues()
  }
}

// The sections, by their parents and titles.
type Titles = Owners<(Index, u64)>

fn titles_of(table_of_contents: Contents, profiles: [Profile]) -> Titles {
  var titles = Titles()
  for index in 1..profiles.size {
    titles.add((table_of_contents.parents[index], profiles[index].key(:title) else continue), index)
  }

  titles
}

// Returns the old section that had a new one's parent and title, if no sibling shares that title in
// either revision. `origins` says which old section each new one is.
fn Matcher.namesake(self, origins: [Index?], after: Index) -> Index? {
  parent = @after.contents.parents[after]
  title = try @after.profiles[after].key(:title)
  if @after.titles.sole_owner((parent, title)) is none { return none }
  @before.titles.sole_owner((try origins[parent], title))
}

// Whether a new section's parent had no section of its title.
fn Matcher.is_newcomer(self, origins: [Index?], after: Index) -> Bool {
  old_parent = origins[@after.contents.parents[after]] else return true
  title = @after.profiles[after].key(:title) else return true
  not @before.titles.has((old_parent, title))
}

fn Matcher.is_same_wording(self, before: Index, after: Index) -> Bool {
  @before.profiles[before].shares(:wording, @after.profiles[after])
}

// Which old section each new one would be if the rule had no exception. A move has to count as one
// under these too, or a section and a subsection of the same title that traded their bodies could
// each vouch for the other's move.
fn Matcher.strict_origins(self) -> List<Index?> {
  var origins = copy @pairs.predecessors
  for after in 1..origins.size {
    origins[after] = @namesake(origins, after) else origins[after]
  }

  origins
}

// A pair that the rule calls for, as long as the old section's parent became `parent`.
data Correction { before: Index, after: Index, parent: Index }

fn Matcher.apply(edit self, correction: Correction) {
  old_parent = @before.contents.parents[correction.before]
  @join(old_parent, correction.parent)
  if @pairs.successors[old_parent] == correction.parent {
    @join(correction.before, correction.after)
  }
}

// Returns the pairs that the rule calls for, where the clues have joined others.
fn Matcher.corrections(self, earlier: [Correction]) -> List<Correction> {
  strict = @strict_origins()
  var origins = copy @pairs.predecessors, found = List<Correction>()

  // A wording may have gone to one of these without the clues' following it. Each is only tried
  // once, so that two corrections can't keep undoing each other.
  tried = Set.of(earlier.map(correction => correction.after))
  var newcomers = @after.group(:wording, @after.everything().filter(after => {
    is_traced = origins[after] is some(before) and @is_same_wording(before, after)
    not is_traced and not tried.has(after) and @is_newcomer(strict, after)
  }))

  for after in 1..origins.size {
    before = @namesake(origins, after) else continue
    joined = @pairs.successors[before]
    has_moved = joined is some(other)
      and @is_same_wording(before, other)
      and @is_newcomer(origins, other)
      and @is_newcomer(strict, other)
    if has_moved { continue }

    var partner = after
    if not @is_same_wording(before, after)
        and edit newcomers.get(@before.profiles[before].wording) is some(homes) {
      partner = homes.pop_front() else after
    }

    if joined == partner { continue }
    found.push(Correction { before, after: partner, parent: @after.contents.parents[after] })

    // Subsections come later, and are judged by the corrected pairs.
    if joined is some(other) and origins[other] == before { origins[other] = none }
    origins[partner] = before
  }

  found
}
