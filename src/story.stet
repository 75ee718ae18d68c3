// One book's way through the world: how its reader gets her next scene, and what a choice does.
// Nothing here knows about the server, so an author's rehearsal runs on the same code.
import ./conditions { FactId }
import ./scene { Choice, Scene, SceneId }

// A page points to a version of its scene, and versions never change.
pub data Page { scene_id: SceneId, version: Int, opened_at: Moment }

// `choice` is a position among the choices on the page.
pub data Decision { choice: Size, made_at: Moment }

// Each page has the decision at the same position, apart from the last page until she has chosen.
// It's finished once she has made an ending.
pub data Story {
  began_at: Moment,
  facts: Set<FactId> = Set(),
  pages: List<Page> = [],
  decisions: List<Decision> = [],
  is_finished: Bool = false,
}
  where decisions.size <= pages.size <= decisions.size + 1
    and (not is_finished or 0 < decisions.size == pages.size)

// Returns the page whose choice she has yet to make.
pub fn Story.open_page(self) -> Page? { @pages.get(@decisions.size) }

spec fn Story.may_get(self, id: SceneId, candidate: Scene) -> Bool {
  candidate.place is not none
    and not candidate.is_withdrawn
    and (every fact in candidate.conditions.needs { @facts.has(fact) })
    and (every fact in candidate.conditions.rules_out { not @facts.has(fact) })
    and (every page in @pages { page.scene_id != id })
}

// She has chosen, the story hasn't ended, and there's a scene that she may get.
pub spec fn Story.could_go_on(self, scenes: [(SceneId, Scene)]) -> Bool {
  @decisions.size == @pages.size
    and not @is_finished
    and (any entry in scenes { @may_get(entry.0, entry.1) })
}

// She has chosen, the story hasn't ended, and there's none.
pub spec fn Story.is_stuck(self, scenes: [(SceneId, Scene)]) -> Bool {
  @decisions.size == @pages.size
    and not @is_finished
    and (every entry in scenes { not @may_get(entry.0, entry.1) })
}

pub spec fn Story.has_page_to_read(self, scenes: [(SceneId, Scene)]) -> Bool {
  @decisions.size < @pages.size or @could_go_on(scenes)
}

// Returns the position in `scenes` of the unread one that fits her story and was published
// earliest. They may be in any order.
pub fn Story.next_scene(self, scenes: [(SceneId, Scene)]) -> Size? {
  claim (result is none) == (every entry in scenes { not @may_get(entry.0, entry.1) })
  claim if result is some(at) {
    at < scenes.size
      and @may_get(scenes[at].0, scenes[at].1)
      and (every entry in scenes {
        if @may_get(entry.0, entry.1) { (scenes[at].1.place else 0) <= (entry.1.place else 0) }
      })
  }

  already_read = Set.of(@pages.map(page => page.scene_id))
  var earliest: Size? = none, earliest_place = 0
  for at, (id, candidate) in scenes {
    place = candidate.place else continue
    if earliest is not none and earliest_place <= place { continue }
    if candidate.is_withdrawn or already_read.has(id) { continue }
    if candidate.conditions.are_met_by(@facts) { (earliest, earliest_place) = (at, place) }
  }

  earliest
}

pub fn Story.is_waiting(self, scenes: [(SceneId, Scene)]) -> Bool {
  claim result
    == (@decisions.size == @pages.size
      and not @is_finished
      and (every entry in scenes { not @may_get(entry.0, entry.1) }))

  @open_page() is none and not @is_finished and @next_scene(scenes) is none
}

// Until her first choice, this is when she began.
pub fn Story.last_chose_at(self) -> Moment { @decisions.last()?.made_at else @began_at }

// Gives her the next scene. If there's none, or she has a choice to make first, or the story has
// ended, nothing changes.
pub fn Story.turn_page(edit self, scenes: [(SceneId, Scene)], now: Moment) {
  claim if old @is_finished { identical(self, old self) }

  // Until the end, she's never left without a page while there's a scene that she may get.
  claim @is_finished
    or @decisions.size < @pages.size
    or (every entry in scenes { not @may_get(entry.0, entry.1) })

  // What she gets is such a scene, as it now stands, and none of the others was published earlier.
  claim if @pages.size > old @pages.size {
    any given in scenes {
      @pages == old @pages + [Page { scene_id: given.0, version: given.1.version, opened_at: now }]
        and (old self).may_get(given.0, given.1)
        and (every entry in scenes {
          if (old self).may_get(entry.0, entry.1) {
            (given.1.place else 0) <= (entry.1.place else 0)
          }
        })
    }
  }

  if @is_finished or @open_page() is not none { return }
  at = @next_scene(scenes) else return
  (scene_id, next) = scenes[at]
  @pages.push(Page { scene_id, version: next.version, opened_at: now })
}

// Makes one of the choices on her open page.
pub fn Story.choose(edit self, choices: [Choice], picked: Size, now: Moment) {
  require @decisions.size < @pages.size and picked < choices.size
  claim @is_finished == choices[picked].is_ending
  claim every fact: FactId {
    @facts.has(fact)
      == (choices[picked].makes_true.has(fact)
        or ((old @facts).has(fact) and not choices[picked].makes_false.has(fact)))
  }

  @facts.retain(fact => not choices[picked].makes_false.has(fact))
  @facts.extend(choices[picked].makes_true)
  @decisions.push(Decision { choice: picked, made_at: now })
  @is_finished = choices[picked].is_ending
}
