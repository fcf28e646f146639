import ./orders { Person, people_coming_in }
import ./panels { Panels }

test "after a tick of an evacuation, the queue has lost its entrants and nobody else" (
  steps: List<(List<Person>, Bool)>,
) {
  var crowd = Crowd(), expected = List<Script>()

  // This one never gets far enough in for anyone to follow, so only an evacuation moves the queue.
  crowd.add(Script { from: :inside, stop: walker.Stop { at: 1, ticks: steps.size } }, 1)
  for (arrivals, is_evacuating) in steps {
    for person in arrivals {
      crowd.add(person.script(), 1)
      expected.push(person.script())
    }

    _ = crowd.tick(View {
      panels: Panels(),
      is_entry_green: false,
      is_exit_green: is_evacuating,
      is_evacuating,
      is_in_service: true,
    })

    if is_evacuating { expected.retain(script => script.from is :inside) }

    var queued = List<Script>()
    crowd.queue.scripts.each(script => queued.push(script))
    expect queued == expected
    expect crowd.queue.entrants == expected.sum(people_coming_in)
  }
}
