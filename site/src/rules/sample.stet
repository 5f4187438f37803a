// The story that a first visit opens with. Its faults are there to be found and mended.
import ./comics { Comic, Face, Page, Panel, Radius }
import ./layouts { Spot }
import ./speeches { Speech, Voice }

pub fn story() -> Comic {
  Comic { title: "The Night Light", pages: [arrival(), lights_out(), the_report()] }
}

fn arrival() -> Page {
  jetty = Panel {
    id: 110,
    description: "A jetty at dusk. Wren ties up her boat.",
    faces: [face(111, "Wren", at(22, 72)), face(112, "Odo", at(66, 72))],
    speeches: [
      line(
        113,
        "Wren",
        "Is this Gannet Rock? I've come to switch off the *lighthouse*.",
        at(16, 27),
      ),
      linked(
        line(
          114,
          "Odo",
          "Then you've had a long row for nothing. Mind the third step. It's a *seal*.",
          at(64, 24),
        ),
        8,
        at(88, 50),
      ),
    ],
  }

  stairs = Panel {
    id: 120,
    description: "The spiral stairs. Odo leads.",
    faces: [face(121, "Odo", at(13, 66), radius: 50), face(122, "Wren", at(88, 68), radius: 50)],
    speeches: [
      line(123, "Wren", "When did a ship last come by?", at(73, 22)),
      line(124, "Odo", "Nineteen eighty-six. It was *lost*.", at(25, 20)),
    ],
  }

  kitchen = Panel {
    id: 130,
    description: "The kitchen. Wren fills in a form.",
    faces: [face(131, "Odo", at(24, 72)), face(132, "Wren", at(76, 72))],
    speeches: [
      line(133, "Wren", "So nobody needs the light.", at(26, 18)),
      line(134, "Odo", "I said no *ships*. Tea?", at(76, 21)),
    ],
  }

  ramble = "I have lit this lamp every single night for forty years. My mother lit it before me, and her father before her. It is quite a lot of stairs, when you add them up. And it has actually only gone out *once*."
  lamp_room = Panel {
    id: 140,
    description: "The lamp room. Odo polishes the lens.",
    faces: [face(141, "Odo", at(22, 65))],
    speeches: [line(142, "Odo", ramble, at(50, 33))],
  }

  gallery = Panel {
    id: 150,
    description: "Close on them both, looking out to sea.",
    faces: [face(151, "Wren", at(27, 66), radius: 80), face(152, "Odo", at(73, 70), radius: 80)],
    speeches: [
      line(153, "Wren", "And what happened then?", at(27, 19)),
      line(154, "Odo", "*She* woke up.", at(74, 30), voice: :whisper),
    ],
  }

  Page {
    id: 100,
    chosen_layout: :establishing,
    panels: [jetty, stairs, kitchen, lamp_room, gallery],
  }
}

fn lights_out() -> Page {
  switch = Panel {
    id: 210,
    description: "Midnight. Wren has a hand on the big switch.",
    faces: [face(211, "Wren", at(36, 72)), face(212, "Odo", at(86, 72))],
    speeches: [
      line(213, "Caption", "Midnight.", at(11, 12), voice: :narration),
      line(
        214,
        "Wren",
        "I'm sorry, Mr. Odo. The Ministry doesn't pay for *ghost stories*.",
        at(38, 27),
      ),
      line(215, "Odo", "Better hold on to the teapot.", at(78, 28), voice: :thought),
    ],
  }

  dark = Panel {
    id: 220,
    description: "Darkness.",
    faces: [face(221, "Wren", at(60, 70))],
    speeches: [
      linked(line(222, "Wren", "There. You see? Nothing at all.", at(24, 20)), 3, at(66, 28)),
    ],
  }

  tilt = Panel {
    id: 230,
    description: "The whole room tilts.",
    faces: [face(231, "Wren", at(17, 74), radius: 50), face(232, "Odo", at(40, 81), radius: 45)],
    speeches: [
      line(
        233,
        "Wren",
        "I just felt the floor move. I am really very sure that I did. Why is the island *breathing*?",
        at(35, 26),
      ),
      line(
        234,
        "Odo",
        "I did try to tell you about this. It's not, strictly speaking, an *island*.",
        at(74, 61),
      ),
    ],
  }

  eye = Panel {
    id: 240,
    description: "An eye as wide as the harbor opens.",
    faces: [face(241, "Gannet", at(68, 52), radius: 150)],
    speeches: [line(242, "Gannet", "*Odo?* It's gone all *dark*, Odo.", at(28, 36))],
  }

  Page { id: 200, chosen_layout: :sandwich, panels: [switch, dark, tilt, eye] }
}

fn the_report() -> Page {
  scramble = Panel {
    id: 310,
    description: "Wren throws herself at the switch.",
    faces: [face(311, "Wren", at(50, 68), radius: 100)],
    speeches: [line(312, "Wren", "It's on! It's *on!* Look, it's on!", at(42, 20))],
  }

  hush = Panel {
    id: 320,
    description: "Odo pats the rock. The eye closes.",
    faces: [face(321, "Odo", at(22, 74)), face(322, "Wren", at(78, 76))],
    speeches: [
      line(
        323,
        "Odo",
        "She's only nine thousand. She'll grow out of it.",
        at(33, 19),
        voice: :whisper,
      ),
      line(324, "Wren", "I'll have that tea now.", at(75, 44), voice: :whisper),
    ],
  }

  dawn = Panel {
    id: 330,
    description: "Dawn. Wren rows home, and the island snores.",
    faces: [
      face(331, "Wren", at(16, 80), radius: 45),
      face(332, "Gannet", at(62, 64), radius: 190),
    ],
    speeches: [
      linked(
        line(
          333,
          "Caption",
          "Report to the Ministry, concerning the light on Gannet Rock. *Essential* to the safety of shipping.",
          at(19, 15),
          voice: :narration,
        ),
        10,
        at(50, 20),
      ),
      line(334, "Gannet", "Zzz…", at(88, 44)),
    ],
  }

  Page { id: 300, chosen_layout: :payoff, panels: [scramble, hush, dawn] }
}

// A spot, in percent.
fn at(across: Int, down: Int) -> Spot { Spot { across: across * 100, down: down * 100 } }

fn face(id: Int, name: Str, spot: Spot, radius: Radius = 60) -> Face {
  Face { id, name, spot, radius }
}

fn line(id: Int, speaker: Str, text: Str, spot: Spot, voice: Voice = :spoken) -> Speech {
  var speech = Speech { ..Speech(id, speaker, text), voice }
  speech.balloons[0].spot = spot
  speech
}

fn linked(take speech: Speech, after_words: Size, spot: Spot) -> Speech {
  speech.split(0, after_words)
  speech.balloons[1].spot = spot
  speech
}
