// Works out which old section each new one is. Sections have no ids, so this goes by clues, from
// the surest to the weakest. Twins, which have the same wording, are told apart by their parents,
// then by their order, and only then by what refers to them. The rule in namesakes.stet overrides
// every clue.
import diff
import ./alignment
import ./clues { Clue, Profile }
import ./contents { Contents, Index }
import ./draft { Draft }
import ./owners { Owners }
import ./pairs { Pairs }

part namesakes

pub fn pair_sections(
  old_draft: Draft,
  old_contents: Contents,
  new_draft: Draft,
  new_contents: Contents,
) -> Pairs {
  claim result.successors.size == old_draft.sections.size
  claim result.predecessors.size == new_draft.sections.size

  var matcher = Matcher(Side(old_draft, old_contents), Side(new_draft, new_contents))
  matcher.follow_clues()
  matcher.apply_rule_on_namesakes()
  matcher.pairs
}

// ## The order of the search
// A section is joined at most once, so each step only has what the earlier ones left.

fn Matcher.follow_clues(edit self) {
  @join(0, 0)  // The front matter is always itself.

  // First come the sections that can be told from all others, wherever they are.
  for clue in [Clue.wording, :branch, :title, :body, :subsections] { @join_unique(clue) }
  @join_by_subsections()

  // Then those that can be told from their siblings. A parent comes before its children.
  for after in 0..@after.profiles.size { @join_children(after) }

  // Last come the twins that went to another parent, beginning with those that kept their place in
  // the text.
  @join_in_order(:citing, @before.everything(), @after.everything())
  @join_strays([:cited, :subtree, :wording])
}

// Which of the siblings that share a clue are joined.
type SiblingStep =
  | in_order(Clue)      // Those that kept their order among all the siblings.
  | in_any_order(Clue)  // All of them, first with first.
  | by_place(Clue)      // Those that lie between the same two siblings that stayed.

// The steps of `join_children`. Twins that stayed put come first, so a reference that went from one
// to the other shows as an edit. The last two are for sections that kept neither title nor body.
const sibling_steps: [SiblingStep] = [
  :in_order(:citing),
  :in_any_order(:cited),
  :in_order(:subtree),
  :in_any_order(:subtree),
  :in_order(:wording),
  :in_any_order(:wording),
  :in_order(:title),
  :in_any_order(:title),
  :in_order(:body),
  :by_place(:offspring),
  :by_place(:subsections),
]

// ## What every step uses

// One of the two revisions.
data Side { whole: read Draft, contents: read Contents, profiles: List<Profile>, titles: Titles }

fn Side.new(whole: Draft, found: Contents) -> Side {
  profiles = clues.profiles(whole, found)
  Side { whole, contents: found, titles: titles_of(found, profiles), profiles }
}

type Groups = Map<u64, Deque<Index>>

// Groups the sections that share a clue, keeping their order.
fn Side.group(self, clue: Clue, sections: [Index]) -> Groups {
  var groups = Groups()
  for index in sections {
    key = @profiles[index].key(clue) else continue
    groups.get_or_insert(key, Deque()).push_back(index)
  }

  groups
}

fn Side.everything(self) -> List<Index> { List.filled_by(@profiles.size, index => index) }

type Matcher {
  before: Side,
  after: Side,
  pairs: Pairs,
  surplus: Map<u64, Int>,  // How many more old sections than new ones have each wording.
}

fn Matcher.new(take before: Side, take after: Side) -> Matcher {
  surplus = surplus_of(before, after)
  clues.add_references(edit before.profiles, before.whole, before.contents, it => surplus[it] != 0)
  clues.add_references(edit after.profiles, after.whole, after.contents, it => surplus[it] != 0)
  Matcher { pairs: Pairs(before.profiles.size, after.profiles.size), before, after, surplus }
}

fn surplus_of(before: Side, after: Side) -> Map<u64, Int> {
  var surplus = Map<u64, Int>()
  for profile in before.profiles { surplus.get_or_insert(profile.wording, 0) += 1 }
  for profile in after.profiles { surplus.get_or_insert(profile.wording, 0) -= 1 }

  surplus
}

// Forgets every pair.
fn Matcher.start_again(edit self) {
  @pairs = Pairs(@before.profiles.size, @after.profiles.size)
  @surplus = surplus_of(@before, @after)
}

// Does nothing if either section already has a partner.
fn Matcher.join(edit self, before: Index, after: Index) {
  if not @pairs.join(before, after) { return }
  @surplus.get_or_insert(@before.profiles[before].wording, 0) -= 1
  @surplus.get_or_insert(@after.profiles[after].wording, 0) += 1
}

// A section only counts as reworded if its wording is gone. Otherwise it may just have moved.
fn Matcher.may_join(self, before: Index, after: Index) -> Bool {
  was = @before.profiles[before].wording
  now = @after.profiles[after].wording
  was == now or (@surplus[was] > 0 and @surplus[now] < 0)
}

// Joins the sections that share a clue in order, in each group whose sizes `is_sure` accepts.
fn Matcher.join_groups(
  edit self,
  clue: Clue,
  candidates: (List<Index>, List<Index>),
  is_sure: fn(Size, Size) -> Bool,
) {
  old_groups = @before.group(clue, candidates.0)
  for key, afters in @after.group(clue, candidates.1) {
    befores = old_groups.get(key) else continue
    if not is_sure(befores.size, afters.size) { continue }
    for at in 0..min(befores.size, afters.size) {
      if @may_join(befores[at], afters[at]) { @join(befores[at], afters[at]) }
    }
  }
}

// Returns those of the old and the new sections that have no partner yet.
fn Matcher.singles(self, befores: [Index], afters: [Index]) -> (List<Index>, List<Index>) {
  (
    befores.filter(before => @pairs.successors[before] is none),
    afters.filter(after => @pairs.predecessors[after] is none),
  )
}

// Whether an old and a new section that have no partner yet share a clue.
fn Matcher.has_candidates(self, clue: Clue, befores: [Index], afters: [Index]) -> Bool {
  single = @singles(befores, afters)
  old_groups = @before.group(clue, single.0)
  @after.group(clue, single.1).any((key, _) => old_groups.has(key))
}

// ## Steps across the whole draft

// Joins the sections that are alone in their drafts in having a clue.
fn Matcher.join_unique(edit self, clue: Clue) {
  everything = (@before.everything(), @after.everything())
  @join_groups(clue, everything, (befores, afters) => befores == 1 and afters == 1)
}

// Joins the sections that kept only their subsections' titles, where others have those too but the
// subsections themselves show which is which.
fn Matcher.join_by_subsections(edit self) {
  for after in 1..@after.profiles.size {
    before = @source(after) else continue
    (was, now) = (@before.profiles[before], @after.profiles[after])
    if was.shares(:subsections, now) and not was.resembles(now) and @may_join(before, after) {
      @join(before, after)
    }
  }
}

// Returns a new section's partner, or else the old section that all its known subsections came
// from.
// allow(may-not-terminate): each call goes a level down, and a draft has at most 16.
fn Matcher.source(self, after: Index) -> Index? {
  if @pairs.predecessors[after] is some(before) { return before }
  sources = @after.contents.children[after].filter_map(
    child => @before.contents.parents[try @source(child)]
  )
  first = try sources.first()
  if sources.all(source => source == first) { first } else { none }
}

// Gives each new section that's left the first old one that's left and shares a clue, trying the
// clues in turn. Its children are joined before they're reached.
fn Matcher.join_strays(edit self, in_turn: [Clue]) {
  var pools = in_turn.map(clue => (clue, @before.group(clue, @before.everything())))
  for after in 0..@after.profiles.size {
    for edit pool in pools {
      edit twins = pool.1.get(@after.profiles[after].key(pool.0) else continue) else continue
      while @pairs.predecessors[after] is none and twins.pop_front() is some(before) {
        @join(before, after)
      }
    }

    @join_children(after)
  }
}

// ## Steps among siblings

// Joins a section's children to those of its partner.
fn Matcher.join_children(edit self, after: Index) {
  before = @pairs.predecessors[after] else return
  befores = @before.contents.children[before]
  afters = @after.contents.children[after]
  for step in sibling_steps {
    single = @singles(befores, afters)
    if single.0.is_empty() or single.1.is_empty() { return }
    match step {
      :in_order(clue) => @join_in_order(clue, befores, afters)
      :in_any_order(clue) => @join_groups(clue, single, (_, _) => true)
      :by_place(clue) => @join_by_place(clue, befores, afters)
    }
  }
}

// What a diff sees of a section. Both of a joined pair go by the old one's index.
type Token = joined(Index) | single(u64?)

// Each outweighs any number of the next, as a draft has fewer than 2^20 sections.
const staying_score = 1 << 40
const resembling_score = 1 << 20
const cited_score = 1

// What it's worth for two sections to be one that stayed in its place. References only break ties,
// or a reference that went from one twin to the other would pass for a move of the twins.
fn Matcher.score(self, clue: Clue, before: Index, after: Index) -> Size {
  if @pairs.successors[before] == after { return staying_score + resembling_score + cited_score }
  if @pairs.successors[before] is not none or @pairs.predecessors[after] is not none { return 0 }

  was = @before.profiles[before]
  now = @after.profiles[after]
  if not was.resembles(now) or not @may_join(before, after) { return 0 }
  (if was.shares(clue, now) { staying_score } else { 0 })
    + resembling_score
    + (if was.shares(:referrers, now) { cited_score } else { 0 })
}

// Joins the sections that share a clue, so that as many as possible keep their order. Those that
// only resemble each other keep their places for a later clue.
fn Matcher.join_in_order(edit self, clue: Clue, befores: [Index], afters: [Index]) {
  if not @has_candidates(clue, befores, afters) { return }

  old_tokens = befores.map(before => match @pairs.successors[before] {
    some(_) => Token.joined(before)
    none => Token.single(@before.profiles[before].key(clue))
  })

  new_tokens = afters.map(after => match @pairs.predecessors[after] {
    some(before) => Token.joined(before)
    none => Token.single(@after.profiles[after].key(clue))
  })

  staying = alignment.best(old_tokens, new_tokens, (i, j) => @score(clue, befores[i], afters[j]))
  for (i, j) in staying {
    if @score(clue, befores[i], afters[j]) >= staying_score { @join(befores[i], afters[j]) }
  }
}

// Joins the sections that share a clue and lie between the same two siblings that stayed. If more
// have it on one side than the other, their place doesn't say which is which.
fn Matcher.join_by_place(edit self, clue: Clue, befores: [Index], afters: [Index]) {
  if not @has_candidates(clue, befores, afters) { return }

  origins = afters.map(after => @pairs.predecessors[after])
  var ends = List<(Size, Size)>()
  for step in diff.items(befores.map(before => some(before)), origins) {
    if step is :same(i, j) { ends.push((i, j)) }
  }

  ends.push((befores.size, afters.size))
  var start = (0, 0)
  for (i, j) in ends {
    between = @singles(befores[start.0..i], afters[start.1..j])
    @join_groups(clue, between, (old_count, new_count) => old_count == new_count)
    start = (i + 1, j + 1)
  }
}
