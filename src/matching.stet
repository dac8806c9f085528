// Works out which old section each new one is. Sections have no ids, so this goes by clues, from
// the surest to the weakest. Twins, which have the same wording, are told apart by their parents,
// their neighbors and their references.
import ./clues { Clue, Profile }
import ./contents { Contents, Index }
import ./draft { Draft }
import ./pairs { Pairs }

// Two revisions of a draft, side by side.
pub data Matching { before: Contents, after: Contents, pairs: Pairs }

pub fn Matching.new(before: Draft, after: Draft) -> Matching {
  claim result.before.is_of(before) and result.after.is_of(after)
  claim result.pairs.successors.size == before.sections.size
  claim result.pairs.predecessors.size == after.sections.size

  var matcher = Matcher(before, after)
  matcher.run()
  Matching { before: matcher.before.contents, after: matcher.after.contents, pairs: matcher.pairs }
}

// Returns the new number of the section that had this one, if there was one and it's still there.
pub fn Matching.follow(self, number: Str) -> Text? {
  @after.numbers[try @pairs.successors[try @before.resolve(number)]]
}

data Side { contents: Contents, profiles: List<Profile> }

fn Side.new(whole: Draft) -> Side {
  found = Contents(whole)
  Side { profiles: clues.profiles(whole, found), contents: found }
}

// A section to find a partner for. It's only offered those with the same `place`.
data Candidate { index: Index, place: Index = 0 }

type Groups = Map<(u64, Index), Deque<Index>>

// Groups the candidates that share a clue and a place, keeping their order.
fn Side.group(self, clue: Clue, candidates: [Candidate]) -> Groups {
  var groups = Groups()
  for candidate in candidates {
    key = @profiles[candidate.index].key(clue) else continue
    groups.get_or_insert((key, candidate.place), Deque()).push_back(candidate.index)
  }

  groups
}

fn Side.everything(self) -> List<Candidate> {
  List.filled_by(@profiles.size, index => Candidate { index })
}

type Matcher {
  before: Side,
  after: Side,
  pairs: Pairs,
  surplus: Map<u64, Int>,  // How many more old sections than new ones have each wording.
}

fn Matcher.new(old_draft: Draft, new_draft: Draft) -> Matcher {
  before = Side(old_draft)
  after = Side(new_draft)
  var surplus = Map<u64, Int>()
  for profile in before.profiles { surplus.get_or_insert(profile.wording, 0) += 1 }
  for profile in after.profiles { surplus.get_or_insert(profile.wording, 0) -= 1 }

  Matcher { pairs: Pairs(before.profiles.size, after.profiles.size), before, after, surplus }
}

fn Matcher.run(edit self) {
  @join(0, 0)
  for clue in [Clue.wording, :branch, :title, :body, :subsections] { @join_unique(clue) }
  for after in 0..@after.profiles.size { @join_children(after) }

  @join_strays()
}

fn Matcher.join(edit self, before: Index, after: Index) {
  if not @pairs.join(before, after) { return }
  @surplus.get_or_insert(@before.profiles[before].wording, 0) -= 1
  @surplus.get_or_insert(@after.profiles[after].wording, 0) += 1
}

// A section only counts as reworded if its wording is gone. Otherwise it may just have moved.
fn Matcher.may_join(self, before: Index, after: Index) -> Bool {
  was = @before.profiles[before].wording
  now = @after.profiles[after].wording
  was == now or (@surplus[was] > 0 and @surplus[now] < 0)
}

// Joins the sections that share a clue in order, in each group whose sizes `is_sure` accepts.
fn Matcher.join_groups(
  edit self,
  clue: Clue,
  candidates: (List<Candidate>, List<Candidate>),
  is_sure: fn(Size, Size) -> Bool,
) {
  old_groups = @before.group(clue, candidates.0)
  for key, afters in @after.group(clue, candidates.1) {
    befores = old_groups.get(key) else continue
    if not is_sure(befores.size, afters.size) { continue }
    for at in 0..min(befores.size, afters.size) {
      if @may_join(befores[at], afters[at]) { @join(befores[at], afters[at]) }
    }
  }
}

// Joins the sections that are alone in their drafts in having a clue.
fn Matcher.join_unique(edit self, clue: Clue) {
  everything = (@before.everything(), @after.everything())
  @join_groups(clue, everything, (befores, afters) => befores == 1 and afters == 1)
}

// Returns the children of two joined sections that have no partner yet. With `by_place`, each is
// placed after the last sibling that has one, which both sides name by its old index.
fn Matcher.single_children(
  self,
  before: Index,
  after: Index,
  by_place: Bool,
) -> (List<Candidate>, List<Candidate>) {
  var befores = List<Candidate>(), afters = List<Candidate>()
  var old_place: Index = 0, new_place: Index = 0
  for index in @before.contents.children[before] {
    match @pairs.successors[index] {
      none => befores.push(Candidate { index, place: old_place })
      some(partner) => if by_place and @after.contents.parents[partner] == after {
        old_place = index
      }
    }
  }

  for index in @after.contents.children[after] {
    match @pairs.predecessors[index] {
      none => afters.push(Candidate { index, place: new_place })
      some(partner) => if by_place and @before.contents.parents[partner] == before {
        new_place = partner
      }
    }
  }

  (befores, afters)
}

// Each row is a clue, and whether it only joins siblings that are still in the same place. Twins
// that stayed put come first, so a reference that went from one to the other shows as an edit.
const sibling_steps: [(Clue, Bool)] = [
  (:citing, true),
  (:cited, false),
  (:subtree, true),
  (:subtree, false),
  (:wording, true),
  (:wording, false),
  (:title, true),
  (:title, false),
  (:body, true),
]

// Joins a section's children to those of its partner.
fn Matcher.join_children(edit self, after: Index) {
  before = @pairs.predecessors[after] else return
  for (clue, by_place) in sibling_steps {
    single = @single_children(before, after, by_place)
    if single.0.is_empty() or single.1.is_empty() { return }
    @join_groups(clue, single, (befores, afters) => not by_place or befores == afters)
  }
}

// Joins the twins that went to another parent. Their children are joined before they're reached.
fn Matcher.join_strays(edit self) {
  var pools = [Clue.cited, :subtree, :wording].map(clue => {
    (clue, @before.group(clue, @before.everything()))
  })

  for after in 0..@after.profiles.size {
    for edit pool in pools {
      edit twins = pool.1.get((@after.profiles[after].key(pool.0) else continue, 0)) else continue
      while @pairs.predecessors[after] is none and twins.pop_front() is some(before) {
        @join(before, after)
      }
    }

    @join_children(after)
  }
}
