// Guesses what the threads of later frames will add to their starter's nice value.
//
// That's what they were seen to add, unless the starter seems to have been reniced since their
// frame began, or they're too young to have set their own value.
import ./frames { Visit }
import ./machine { Added }
import ./priority { Nice }

// What a visit was seen to add, and how far that can be trusted.
data Sighting {
  program: Text,
  added: Added,
  is_in_new_frame: Bool,  // whether its frame began during the measurement
  is_brief: Bool,
  is_working: Bool,  // whether it shows how the frames run, as an idle helper doesn't
}

// Takes the visits of one starter, and returns what each will add to the starter's base.
// `starter_nice` is the value that the starter's first thread has now.
pub fn guess(started: [Visit], base: Nice, starter_nice: Nice) -> List<Added> {
  seen = sightings(started, base, starter_nice)
  var in_new_frames = Map<Text, Set<Added>>()
  for sighting in seen {
    if sighting.is_working and sighting.is_in_new_frame {
      in_new_frames.get_or_insert(sighting.program, Set()).add(sighting.added)
    }
  }

  corrected = seen.map(sighting => Sighting {
    ..sighting,
    added: sighting.despite_renices(in_new_frames, starter_nice),
  })

  working = List
    .filled_by(started.size, at => at)
    .filter(at => seen[at].is_working)
    .sorted_by(at => started[at].life.born)
    .map(at => copy corrected[at])
  known = Set.of(working.map(sighting => (copy sighting.program, sighting.added)))
  corrected.map(sighting => sighting.once_started_up(known, latest: working.last()?.added))
}

fn sightings(started: [Visit], base: Nice, starter_nice: Nice) -> List<Sighting> {
  beginnings = frame_beginnings(started, starter_nice)
  has_busy = started.any(visit => visit.is_busy and not visit.life.is_brief())
  started.map(visit => {
    beginning = beginnings[visit.frame_id()]
    reniced_by = starter_nice - beginning.starter_nice
    Sighting {
      program: visit.life.latest.stat.name,
      added: visit.life.latest.stat.nice + reniced_by - base,
      is_in_new_frame: beginning.is_new,
      is_brief: visit.life.is_brief(),
      is_working: visit.is_busy == has_busy and not visit.life.is_brief(),
    }
  })
}

// How a frame began. All of its threads have their nice values from then, whenever they start.
data Beginning { is_new: Bool, starter_nice: Nice }

fn frame_beginnings(started: [Visit], nice_now: Nice) -> Map<Int, Beginning> {
  var found = Map<Int, Beginning>()
  for at in List.filled_by(started.size, at => at).sorted_by(at => started[at].life.born) {
    Visit { life, starter, .. } = started[at]
    starter_nice = life.ancestors.first_where(each => each.process == starter)?.nice else nice_now
    _ = found.get_or_insert(started[at].frame_id(), Beginning { is_new: life.is_new, starter_nice })
  }

  found
}

// A renice from before the measurement wasn't seen, and nor was one just after a frame began. It's
// far likelier than a frame that takes away, and new frames of the same program show what it hid.
fn Sighting.despite_renices(
  self,
  in_new_frames: Map<Text, Set<Added>>,
  starter_nice: Nice,
) -> Added {
  if @is_in_new_frame and @added >= 0 { return @added }

  by_itself = if @is_in_new_frame { @added } else { max(@added, 0) }
  if not @is_working { return by_itself }

  others = in_new_frames.get(@program) else return by_itself
  fitting = others.keys().filter(added => {
    predates_renice(added - @added, starter_nice) or (not @is_in_new_frame and added == @added)
  })

  fitting.min() else by_itself
}

// Says whether a frame can be this many steps less nice than newer ones just because its starter
// was reniced after it began.
pub fn predates_renice(steps: Int, starter_nice: Nice) -> Bool { 0 < steps <= starter_nice }

// A thread that has only just started may not have set its nice value yet. So unless its program is
// known to work at that value, it's taken to add at least as much as the latest working thread.
fn Sighting.once_started_up(self, known: Set<(Text, Added)>, latest: Added?) -> Added {
  if not @is_brief or known.has((@program, @added)) { return @added }
  max(@added, latest else @added)
}
