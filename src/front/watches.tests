type Position = u32 where it < 20
type Step = watch(Position, Position) | answer(Position) | guard(Position, Position)

const families: List<u32> = List.filled_by(20, rule => u32(rule % 3))

fn looks_of(watches: [Watch]) -> List<u32> { watches.map(watch => watch.look).sorted() }

test "the watches that are taken are those that a search of them all finds" (steps: List<Step>) {
  var watches = Watches(families), model = List<(u32, Watch)>()
  for at, step in steps {
    var taken = List<Watch>()
    before = copy model
    match step {
      :watch(blocker, rule) if blocker < rule => {
        watches.add(blocker, Watch { rule, look: u32(at) })
        model.push((blocker, Watch { rule, look: u32(at) }))
        continue
      }
      :answer(rule) => {
        taken = watches.take_of(rule)
        model.retain(((blocker, _)) => blocker != rule)
      }
      :guard(member, above) if member < above => {
        taken = watches.take_across(families[member], above)
        model.retain(((blocker, watch)) => {
          families[blocker] != families[member] or not (blocker < above <= watch.rule)
        })
      }
      else => {}
    }

    expect looks_of(taken + model.map(pair => pair.1)) == looks_of(before.map(pair => pair.1))
  }
}
