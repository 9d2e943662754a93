// The circulation of each creature. Where tubes fork, they're listed in their tie order.
import ./anatomy { Anatomy, ChamberPlan, OrganPlan, TubePlan }
import ./geometry { at }

// The chambers, by the letters that the player sees on them.
const a = 0
const b = 1
const c = 2
const d = 3
const e = 4

pub const mudpip = Anatomy {
  chambers: [
    ChamberPlan { center: at(300.0, 320.0), capacity: 4, blood: "bbbb", badge_angle: 95.0 },
    ChamberPlan { center: at(590.0, 320.0), capacity: 4, blood: "", badge_angle: 300.0 },
  ],
  tubes: [
    TubePlan { from: a, to: b, turn: 150.0, blood: "bbbbrrrrr", lining: :gill(4) },
    TubePlan {
      from: b,
      to: a,
      turn: 150.0,
      blood: "rrbbbbbbb",
      lining: :organ(OrganPlan { kind: :belly, slot: 2, need: 5, center: at(500.0, 500.0) }),
    },
  ],
}

pub const gulper = Anatomy {
  chambers: [
    ChamberPlan { center: at(660.0, 250.0), capacity: 5, blood: "bbbb", badge_angle: 158.0 },
    ChamberPlan { center: at(560.0, 490.0), capacity: 2, blood: "r", badge_angle: 8.0 },
    ChamberPlan { center: at(350.0, 310.0), capacity: 6, blood: "rr", badge_angle: 100.0 },
  ],
  tubes: [
    TubePlan { from: a, to: b, turn: 100.0, blood: "bbbrrr", lining: :gill(3) },
    TubePlan { from: b, to: c, turn: 70.0, blood: "rrrrrr" },
    TubePlan {
      from: c,
      to: a,
      turn: 60.0,
      blood: "rbbbbbb",
      lining: :organ(OrganPlan {
        kind: :lantern,
        slot: 1,
        need: 5,
        center: at(120.0, 130.0),
        turn: -130.0,
      }),
    },
  ],
}

pub const mothray = Anatomy {
  chambers: [
    ChamberPlan { center: at(450.0, 340.0), capacity: 5, blood: "rrr", badge_angle: 90.0 },
    ChamberPlan { center: at(160.0, 300.0), capacity: 6, blood: "bb", badge_angle: 5.0 },
    ChamberPlan { center: at(740.0, 300.0), capacity: 5, blood: "bbb", badge_angle: 175.0 },
  ],
  tubes: [
    TubePlan {
      from: a,
      to: b,
      turn: -100.0,
      blood: "rrrbbbb",
      lining: :organ(OrganPlan { kind: :sun_wing, slot: 3, need: 5, center: at(250.0, 150.0) }),
    },
    TubePlan {
      from: a,
      to: c,
      turn: 100.0,
      blood: "rrbbbbb",
      lining: :organ(OrganPlan { kind: :moon_wing, slot: 2, need: 5, center: at(650.0, 150.0) }),
    },
    TubePlan { from: b, to: a, turn: -100.0, blood: "bbbrrrr", lining: :gill(3) },
    TubePlan { from: c, to: a, turn: 100.0, blood: "bbbrrrr", lining: :gill(3) },
  ],
}

pub const jelly = Anatomy {
  chambers: [
    ChamberPlan { center: at(450.0, 200.0), capacity: 5, blood: "rrrr", badge_angle: 222.0 },
    ChamberPlan { center: at(170.0, 440.0), capacity: 6, blood: "bbbb", badge_angle: 346.0 },
    ChamberPlan { center: at(450.0, 480.0), capacity: 6, blood: "bbbbb", badge_angle: 238.0 },
    ChamberPlan { center: at(730.0, 440.0), capacity: 5, blood: "b", badge_angle: 310.0 },
  ],
  tubes: [
    TubePlan {
      from: a,
      to: c,
      turn: 10.0,
      blood: "rbbbb",
      lining: :organ(OrganPlan { kind: :brain, slot: 1, need: 5, center: at(520.0, 345.0) }),
    },
    TubePlan {
      from: a,
      to: d,
      turn: 20.0,
      blood: "rrbbbbbb",
      lining: :organ(OrganPlan { kind: :glow, slot: 2, need: 5, center: at(610.0, 400.0) }),
    },
    TubePlan {
      from: a,
      to: b,
      turn: -20.0,
      blood: "rrrbbbbb",
      lining: :organ(OrganPlan { kind: :sting, slot: 3, need: 4, center: at(330.0, 385.0) }),
    },
    TubePlan { from: b, to: a, turn: 115.0, blood: "bbbbbrrrrrr", lining: :gill(5) },
    TubePlan { from: c, to: b, turn: 30.0, blood: "bbbbb" },
    TubePlan { from: c, to: d, turn: -30.0, blood: "bbbbb" },
    TubePlan { from: d, to: a, turn: -115.0, blood: "bbbbbrrrrrr", lining: :gill(5) },
  ],
}

pub const crab = Anatomy {
  chambers: [
    ChamberPlan { center: at(450.0, 240.0), capacity: 4, blood: "rr", badge_angle: 55.0 },
    ChamberPlan { center: at(190.0, 400.0), capacity: 5, blood: "bbb", badge_angle: 350.0 },
    ChamberPlan { center: at(710.0, 400.0), capacity: 4, blood: "bb", badge_angle: 190.0 },
    ChamberPlan { center: at(450.0, 520.0), capacity: 5, blood: "bbbbb", badge_angle: 315.0 },
  ],
  tubes: [
    TubePlan {
      from: a,
      to: c,
      turn: 50.0,
      blood: "rrrbbbb",
      lining: :organ(OrganPlan {
        kind: :crusher,
        slot: 3,
        need: 4,
        center: at(775.0, 150.0),
        turn: -60.0,
      }),
    },
    TubePlan {
      from: a,
      to: b,
      turn: -50.0,
      blood: "rbbbbbb",
      lining: :organ(OrganPlan {
        kind: :snipper,
        slot: 1,
        need: 4,
        center: at(125.0, 150.0),
        turn: 60.0,
      }),
      latch: :shut,
    },
    TubePlan { from: b, to: d, turn: -40.0, blood: "bbbbbb" },
    TubePlan { from: c, to: d, turn: 40.0, blood: "bbbbbb" },
    TubePlan { from: d, to: a, turn: 10.0, blood: "bbrrr", lining: :gill(2) },
  ],
}

pub const whelk = Anatomy {
  chambers: [
    ChamberPlan { center: at(255.0, 165.0), capacity: 6, blood: "bbbbb", badge_angle: 75.0 },
    ChamberPlan { center: at(535.0, 170.0), capacity: 4, blood: "rrr", badge_angle: 238.0 },
    ChamberPlan { center: at(525.0, 435.0), capacity: 6, blood: "bbb", badge_angle: 330.0 },
    ChamberPlan { center: at(245.0, 425.0), capacity: 5, blood: "bbb", badge_angle: 356.0 },
  ],
  tubes: [
    TubePlan { from: a, to: b, turn: 60.0, blood: "bbbrrr", lining: :gill(3) },
    TubePlan {
      from: b,
      to: c,
      turn: 60.0,
      blood: "rbbbb",
      lining: :organ(OrganPlan {
        kind: :ear,
        slot: 1,
        need: 4,
        center: at(740.0, 440.0),
        turn: 40.0,
      }),
    },
    TubePlan { from: b, to: d, turn: 20.0, blood: "rrrrrrrrr" },
    TubePlan { from: c, to: d, turn: 60.0, blood: "bbbbbb" },
    TubePlan {
      from: d,
      to: a,
      turn: 60.0,
      blood: "bbbbb",
      lining: :organ(OrganPlan {
        kind: :foot,
        slot: 1,
        need: 5,
        center: at(110.0, 520.0),
        turn: -70.0,
      }),
    },
  ],
}

pub const whale = Anatomy {
  chambers: [
    ChamberPlan { center: at(230.0, 290.0), capacity: 5, blood: "bbb", badge_angle: 37.0 },
    ChamberPlan { center: at(510.0, 220.0), capacity: 3, blood: "rrr", badge_angle: 235.0 },
    ChamberPlan { center: at(700.0, 420.0), capacity: 6, blood: "", badge_angle: 300.0 },
    ChamberPlan { center: at(410.0, 490.0), capacity: 3, blood: "bbb", badge_angle: 42.0 },
  ],
  tubes: [
    TubePlan { from: a, to: b, turn: 80.0, blood: "bbbrrrr", lining: :gill(3) },
    TubePlan {
      from: b,
      to: a,
      turn: 50.0,
      blood: "rrrbbb",
      lining: :organ(OrganPlan { kind: :song, slot: 3, need: 4, center: at(375.0, 375.0) }),
    },
    TubePlan { from: b, to: c, turn: 50.0, blood: "rrrrrr", latch: :shut },
    TubePlan {
      from: c,
      to: d,
      turn: 50.0,
      blood: "rrrbbb",
      lining: :organ(OrganPlan { kind: :spout, slot: 3, need: 4, center: at(570.0, 385.0) }),
    },
    TubePlan { from: d, to: b, turn: -20.0, blood: "bbbbbb" },
    TubePlan { from: d, to: a, turn: 60.0, blood: "bbbbbb" },
  ],
}

pub const octopus = Anatomy {
  chambers: [
    ChamberPlan { center: at(230.0, 160.0), capacity: 5, blood: "rr", badge_angle: 156.0 },
    ChamberPlan { center: at(670.0, 160.0), capacity: 3, blood: "", badge_angle: 172.0 },
    ChamberPlan { center: at(450.0, 310.0), capacity: 2, blood: "r", badge_angle: 90.0 },
    ChamberPlan { center: at(210.0, 440.0), capacity: 5, blood: "bbbbb", badge_angle: 0.0 },
    ChamberPlan { center: at(690.0, 440.0), capacity: 2, blood: "", badge_angle: 178.0 },
  ],
  tubes: [
    TubePlan {
      from: a,
      to: b,
      turn: 60.0,
      blood: "rbbbbbbbbbbb",
      lining: :organ(OrganPlan { kind: :brain, slot: 1, need: 3, center: at(450.0, 185.0) }),
      latch: :shut,
    },
    TubePlan { from: a, to: c, turn: -20.0, blood: "rrrrr" },
    TubePlan { from: b, to: c, turn: 20.0, blood: "rrrrrr" },
    TubePlan {
      from: c,
      to: e,
      turn: 20.0,
      blood: "rrrbbb",
      lining: :organ(OrganPlan { kind: :egg, slot: 3, need: 3, center: at(650.0, 305.0) }),
    },
    TubePlan {
      from: c,
      to: d,
      turn: -20.0,
      blood: "rrrbb",
      lining: :organ(OrganPlan { kind: :ink_sac, slot: 3, need: 4, center: at(255.0, 305.0) }),
    },
    TubePlan { from: d, to: a, turn: 70.0, blood: "bbbrrr", lining: :gill(3) },
    TubePlan { from: e, to: b, turn: -70.0, blood: "bbbrrrr", lining: :gill(3) },
  ],
}
