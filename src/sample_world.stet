// "Low Water", a small world to try the app with. Until it's loaded, a fact's id is its wording.
import ./conditions { Conditions }
import ./manuscript { Manuscript }
import ./scene { Choice, Script }

pub const title = "Low Water"

pub const introduction = "Forty years ago they flooded Ansley to make a reservoir. This summer the rain has failed, and the town is coming back up, one roof at a time."

const told_ivo = "Ivo knows whose child you are"
const saved = "Mara owes you her life"
const drowned = "Mara has drowned"
const has_ledger = "You carry the parish ledger"
const rung = "The bell has been rung"
const town_knows = "The town knows who signed"
const watched = "Ivo saw what you did on the ferry"

pub const facts: List<Text> = [told_ivo, saved, drowned, has_ledger, rung, town_knows, watched]
pub const secret_facts: List<Text> = [watched]

// In the order of their publication.
pub const scenes: List<Manuscript> = [road, ferry, supper, wake, tower, ledger, answer]

const road = Manuscript {
  script: Script {
    title: "The Road Comes Back",
    body: """
      The bus goes no farther than the barrier, but the road does. It runs down through the cracked gray mud with its white line still on it, and carries on under the water as though nothing had happened.
      Half a mile out, the tower of St. Anne's stands up to its clock in the lake. Your mother was christened there. She never told you so; you found it on the back of a photograph, the week after the funeral.
      An old man is sitting on the barrier, peeling an egg. “Ivo,” he says. “I mind the sluice. We get two sorts down here, surveyors and *family*.” He looks at your shoes. “Which are you?”
      """,
    choices: [
      Choice {
        id: 1,
        label: "Tell him your mother's name",
        outcome: "He stops peeling. “Well,” he says at last. “You have her way of standing.”",
        makes_true: [told_ivo],
      },
      Choice {
        id: 2,
        label: "Say that you're a surveyor",
        outcome: "“Course you are,” says Ivo, and points you to the ferry with the egg.",
      },
    ],
  },
}

const ferry = Manuscript {
  script: Script {
    title: "Mara's Ferry",
    body: """
      The ferry is a barn door on six oil drums, and Mara Quill poles it down the High Street by memory. “Baker's,” she says, as something scrapes beneath you. “School. Mind your hands, that's the Harkers' weathercock.”
      Between her boots is a tin box that she lifted from the vestry this morning. The parish ledger is in it, she says, and in the ledger is the name of whoever signed the valley away.
      She is still laughing about that when the pole goes through a roof. The door tips. Mara slides off one side without a sound, and the box begins to slide off the other.
      """,
    choices: [
      Choice {
        id: 1,
        label: "Reach for Mara",
        outcome: "You get a fistful of collar and lie on your face until she has a knee aboard. Behind you, something small and heavy goes *plunk*.",
        makes_true: [saved],
      },
      Choice {
        id: 2,
        label: "Reach for the box",
        outcome: "It takes only a second. She grew up on this water, you think; she must swim. You are still thinking it when the surface goes smooth.",
        makes_true: [drowned, has_ledger, watched],
      },
    ],
  },
}

const supper = Manuscript {
  script: Script {
    title: "Supper at the Lock House",
    body: """
      Mara fries perch in a blanket, and won't hear a word about the box. Only when the plates are clean does she reach behind the stove and bring out something wrapped in oilcloth.
      “You didn't think I'd keep it in the *tin*,” she says. “I've not opened it. I have to go on living here.” She pushes it an inch toward you. “You don't.”
      """,
    choices: [
      Choice {
        id: 1,
        label: "Take the ledger",
        outcome: "It's colder than the room, and smells of pond.",
        makes_true: [has_ledger],
      },
      Choice {
        id: 2,
        label: "Leave it with her",
        outcome: "She nods, and you can't tell whether you've passed or failed.",
      },
    ],
  },
  conditions: Conditions { needs: [saved], rules_out: [drowned] },
}

const wake = Manuscript {
  script: Script {
    title: "A Wake Without a Body",
    body: """
      They hold it on the shore, with her pole stuck upright in the mud. Everyone who was ever moved out of Ansley has come, and each of them makes a point of telling you that there was nothing you could have done.
      Her brother is the last. “She had a box with her,” he says. “I don't suppose you saw where it went.”
      """,
    choices: [
      Choice {
        id: 1,
        label: "Hand him the ledger",
        outcome: "He reads it where he stands, and then he reads it again, aloud.",
        makes_true: [town_knows],
        makes_false: [has_ledger],
      },
      Choice {
        id: 2,
        label: "Say that it sank",
        outcome: "Across the fire, Ivo looks up from his cup.",
      },
    ],
  },
  conditions: Conditions { needs: [drowned, has_ledger] },
}

const tower = Manuscript {
  script: Script {
    title: "The Tower at St. Anne's",
    body: """
      By Thursday the water is low enough to step from a boat into the belfry. The bell was supposed to have gone to the cathedral; there's a plaque there that says so. Yet here it hangs, bearded with dry weed.
      ***
      They used to ring it to call people in from the fields. Somebody has given it a new rope.
      """,
    choices: [
      Choice {
        id: 1,
        label: "Ring the bell",
        outcome: "The note goes out across the lake, and also, you can feel it in your feet, *down*.",
        makes_true: [rung],
      },
      Choice {
        id: 2,
        label: "Tie up the rope and leave",
        outcome: "When you look back from the boat, it's hanging loose again.",
      },
    ],
  },
}

const ledger = Manuscript {
  script: Script {
    title: "What the Ledger Says",
    body: """
      You dry the pages one by one on the radiator at the inn. Baptisms, burials, the price of candles. The deed is pasted inside the back cover, and you know the handwriting before you've read the name. It used to be on your lunch boxes.
      Downstairs, the Ansley Society is sitting down to its annual dinner.
      """,
    choices: [
      Choice {
        id: 1,
        label: "Go down and read it to them",
        outcome: "Nobody shouts. You had been counting on shouting.",
        makes_true: [town_knows],
      },
      Choice {
        id: 2,
        label: "Put it in the fire",
        outcome: "After forty years underwater, it takes all night.",
        makes_false: [has_ledger],
      },
    ],
  },
  conditions: Conditions { needs: [has_ledger], rules_out: [town_knows] },
}

const answer = Manuscript {
  script: Script {
    title: "Who Answers the Bell",
    body: """
      At four in the morning there are wet footprints on the stairs of the inn, and they stop at your door.
      “You rang,” says Mara, from the other side of it. She doesn't sound angry. “They all want to know if it's time to come in.”
      """,
    choices: [
      Choice {
        id: 1,
        label: "Open the door",
        outcome: "Her hand is very cold, and then, as you hold it, it isn't.",
        makes_true: [saved],
        makes_false: [drowned],
        is_ending: true,
      },
      Choice {
        id: 2,
        label: "Tell her not yet",
        outcome: "“Right you are,” she says. “We'll wait.”",
        is_ending: true,
      },
    ],
  },
  conditions: Conditions { needs: [rung, drowned] },
}
