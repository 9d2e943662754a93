// Each creature's body, which is drawn behind its circulation and as its portrait.
import ./creatures { Creature }
import ./face { Mood }
import ./features { Eye, Freckles, Limb, Mouth, Paired, Waving }

pub view Body(creature: Creature, mood: Mood) {
  <g class="body {creature.name} {mood.name}" aria-hidden="true">
    match creature {
      :mudpip => <Mudpip/>
      :gulper => <Gulper/>
      :mothray => <Mothray/>
      :jelly => <Jelly/>
      :crab => <Crab/>
      :whelk => <Whelk/>
      :whale => <Whale/>
      :octopus => <Octopus/>
    }
  </g>
}

view Mudpip() {
  <Waving x={220} y={330}>
    <path
      class="fin"
      d="M 230 250 C 150 280 130 160 30 150 C 62 215 12 270 38 345 C 62 415 140 430 230 410 Z"
    />
    <path
      class="line"
      d="M 200 335 C 120 350 80 290 62 205 M 150 338 l -50 34 M 112 316 l -52 8 M 136 330 l -4 -62"
    />
  </Waving>
  <Waving x={560} y={110}>
    <Limb path="M 560 110 Q 552 70 575 48" width={6}/>
    <path
      class="fin"
      d="M 572 52 C 580 10 630 4 660 18 C 648 54 606 70 572 52 C 550 20 515 20 495 34 C 510 62 545 68 572 52"
    />
  </Waving>
  <Limb path="M 350 530 q -30 50 -8 76 h 34 M 640 530 q -14 52 10 76 h 34" width={24}/>
  <path
    class="skin"
    d="M 185 330 C 185 170 320 95 480 95 C 680 95 845 190 845 340 C 845 490 670 572 480 572 C 310 572 185 480 185 330 Z"
  />
  <Freckles
    spots={[
      (300, 180, 13), (338, 152, 8), (262, 222, 7), (600, 150, 10), (632, 170, 6), (290, 470, 9),
      (322, 498, 6), (700, 345, 17),
    ]}
  />
  <Eye x={808} y={250} size={27}/>
  <Eye x={715} y={262} size={35}/>
  <Mouth x={772} y={365}/>
}

view Gulper() {
  <Waving x={780} y={370}>
    <path
      class="fin"
      d="M 770 350 L 882 235 Q 858 300 888 325 Q 862 370 888 415 Q 860 445 882 505 L 770 400 Z"
    />
    <path class="line" d="M 800 360 L 866 326 M 800 385 L 866 414"/>
  </Waving>
  <path
    class="fin"
    d="M 500 165 L 545 78 Q 570 130 625 98 Q 640 150 702 140 Q 705 190 765 198 L 750 270 Z"
  />
  <Waving x={640} y={550}>
    <path class="fin" d="M 600 560 Q 660 640 755 612 Q 725 580 735 510 Z"/>
  </Waving>
  <path class="maw" d="M 150 325 Q 128 380 112 425 L 290 455 Z"/>
  <path
    class="tooth"
    d="M 122 430 l 10 -58 l 18 62 M 166 438 l 10 -44 l 16 48 M 208 444 l 9 -28 l 13 32 M 158 330 l -4 40 l 24 -20 M 192 362 l -2 32 l 21 -14"
  />
  <path
    class="skin"
    d="M 148 325 C 190 200 330 145 500 145 C 680 145 795 240 805 370 C 795 500 680 592 500 592 C 330 592 150 560 100 422 L 280 448 Z"
  />
  <Freckles
    spots={[
      (200, 482, 6), (240, 508, 7), (285, 528, 8), (335, 543, 8), (388, 554, 7), (440, 560, 6),
      (762, 360, 9), (748, 402, 6),
    ]}
  />
  <Eye x={248} y={278} size={30}/>
}

view Mothray() {
  <Waving x={450} y={500}>
    <Limb path="M 450 500 C 450 570 400 580 420 610 S 510 615 520 590" width={7}/>
  </Waving>
  <Paired>
    <path
      class="fin"
      d="M 440 360 L 120 380 C 95 470 150 520 130 600 C 185 550 240 580 310 545 C 380 515 420 470 440 420 Z"
    />
    <path
      class="skin"
      d="M 440 250 C 370 110 200 45 40 62 C 70 130 15 180 48 245 C 25 310 60 400 150 440 C 260 480 380 460 440 400 Z"
    />
    <path class="line" d="M 82 92 C 104 140 58 185 84 240"/>
    <circle class="line" cx="250" cy="150" r="52"/>
    <Freckles
      spots={[(135, 120, 12), (128, 172, 8), (165, 502, 11), (215, 512, 8), (262, 508, 6)]}
    />
    <Waving x={430} y={130}>
      <path class="fin" d="M 430 130 C 432 70 400 30 345 22 C 345 75 380 118 430 130 Z"/>
      <path
        class="line"
        d="M 430 130 L 362 42 M 408 101 l 4 -30 M 408 101 l -30 -6 M 388 76 l 2 -24 M 388 76 l -24 -6"
      />
    </Waving>
  </Paired>
  <path class="skin" d="M 450 200 C 530 230 530 440 450 540 C 370 440 370 230 450 200 Z"/>
  <path class="line" d="M 408 440 q 42 20 84 0 M 420 476 q 30 16 60 0"/>
  <ellipse class="skin" cx="450" cy="180" rx="72" ry="62"/>
  <Paired><Eye x={412} y={166} size={24}/></Paired>
  <Mouth x={450} y={212}/>
}

view Jelly() {
  <Paired>
    for index, x in [130, 220, 310, 402] key index {
      <Waving x={x} y={520}>
        <Limb path="M {x} 520 c -22 30 22 50 0 {72 + index * 9}" width={5}/>
        <circle class="fin" cx={x} cy={598 + index * 9} r="9"/>
      </Waving>
    }
    <path
      class="fin"
      d="M 450 490 H 80 q -25 62 42 52 q 22 44 78 14 q 36 40 84 8 q 40 38 84 6 q 42 34 82 2"
    />
  </Paired>
  <circle class="fin" cx="450" cy="28" r="16"/>
  <path
    class="skin"
    d="M 75 490 C 45 250 210 38 450 38 C 690 38 855 250 825 490 C 700 575 200 575 75 490 Z"
  />
  <Paired>
    <Freckles spots={[(268, 128, 10), (236, 152, 6), (122, 330, 9), (108, 372, 6), (140, 288, 6)]}/>
    <Eye x={362} y={108} size={27}/>
  </Paired>
  <Mouth x={450} y={100}/>
}

view Crab() {
  <Paired>
    <Waving x={160} y={450}>
      <Limb
        path="M 130 400 L 48 385 L 22 470 M 160 470 L 72 490 L 62 575 M 240 525 L 160 560 L 168 622"
        width={18}
      />
    </Waving>
    <Limb path="M 130 200 Q 150 290 240 300" width={36}/>
    <path
      class="skin"
      d="M 125 224 C 45 218 18 115 78 28 C 84 72 100 96 126 102 C 152 96 164 76 162 48 C 222 108 208 218 125 224 Z"
    />
    <Limb path="M 410 180 Q 408 130 388 98" width={14}/>
    <Eye x={385} y={82} size={27}/>
  </Paired>
  <path
    class="skin"
    d="M 95 400 L 118 352 L 112 318 L 158 298 L 168 262 L 222 250 C 300 200 350 130 450 130 C 550 130 600 200 678 250 L 732 262 L 742 298 L 788 318 L 782 352 L 805 400 C 790 520 620 598 450 598 C 280 598 110 520 95 400 Z"
  />
  <Paired><Freckles spots={[(335, 395, 15), (305, 425, 8), (362, 432, 6)]}/></Paired>
  <Mouth x={450} y={156}/>
}

view Whelk() {
  <Waving x={745} y={250}>
    <Limb path="M 748 260 Q 745 190 718 150" width={14}/><Eye x={714} y={135} size={27}/>
  </Waving>
  <Waving x={805} y={260}>
    <Limb path="M 800 270 Q 810 200 832 165" width={14}/><Eye x={836} y={150} size={27}/>
  </Waving>
  <path
    class="fin"
    d="M 15 602 C 35 500 80 450 160 462 L 620 400 C 680 350 665 245 760 232 C 845 226 875 310 852 400 C 838 490 850 560 888 602 q -55 22 -109 2 q -55 22 -109 2 q -55 22 -109 2 q -55 22 -109 0 q -55 22 -109 0 q -55 22 -109 -2 q -55 22 -109 -2 q -55 18 -110 -2 Z"
  />
  <path class="skin" d="M 150 200 L 58 62 L 110 70 L 128 48 L 175 62 L 200 40 L 300 60 Z"/>
  <path class="line" d="M 110 70 l -20 36 M 175 62 l -56 88"/>
  <circle class="skin" cx="390" cy="300" r="268"/>
  <path
    class="line"
    d="M 620 436 C 690 200 520 62 380 70 C 220 80 150 220 180 340 C 215 470 370 510 460 450 C 550 385 530 250 440 220 C 360 195 295 260 312 325 C 326 380 400 385 418 340"
  />
  <Freckles spots={[(690, 545, 10), (730, 562, 7), (790, 530, 8), (215, 572, 7)]}/>
  <Mouth x={778} y={312}/>
}

view Whale() {
  <Waving x={235} y={130}>
    <path
      class="fin"
      d="M 235 135 C 232 80 200 45 158 62 C 165 20 228 15 240 78 C 250 10 322 12 330 55 C 280 38 250 80 245 135 Z"
    />
  </Waving>
  <path
    class="skin"
    d="M 36 360 C 26 190 170 108 400 108 C 600 108 700 220 765 285 C 800 295 812 250 810 212 L 838 214 C 868 320 852 435 770 505 C 680 582 520 598 380 592 C 180 587 42 520 36 360 Z"
  />
  <path class="line" d="M 72 474 Q 150 520 262 520 M 122 524 Q 200 556 310 556"/>
  <Waving x={822} y={230}>
    <path
      class="fin"
      d="M 815 235 C 755 215 730 155 740 105 C 785 112 812 135 824 162 C 840 130 866 115 892 115 C 898 175 872 215 832 238 Z"
    />
  </Waving>
  <Waving x={560} y={555}>
    <path
      class="fin"
      d="M 505 556 C 540 630 620 640 680 622 C 640 600 620 575 610 548 Q 555 535 505 556 Z"
    />
  </Waving>
  <Freckles spots={[(150, 205, 10), (184, 180, 6), (120, 240, 6), (800, 370, 9), (812, 332, 6)]}/>
  <Eye x={118} y={338} size={28}/>
  <Mouth x={108} y={422}/>
}

view Octopus() {
  <Paired>
    <Waving x={150} y={420}>
      <Limb path="M 150 420 C 60 470 15 400 32 330 C 44 285 85 300 70 330" width={26}/>
    </Waving>
    <Waving x={190} y={490}>
      <Limb path="M 190 490 C 130 570 40 580 32 520 C 30 490 66 486 70 510" width={28}/>
    </Waving>
    <Waving x={280} y={510}><Limb path="M 285 510 C 260 600 170 635 132 598" width={30}/></Waving>
    <Waving x={390} y={520}><Limb path="M 395 520 C 405 600 350 635 305 608" width={30}/></Waving>
  </Paired>
  <path class="fin" d="M 405 58 L 392 12 L 425 32 L 450 2 L 475 32 L 508 12 L 495 58 Z"/>
  <path
    class="skin"
    d="M 108 330 C 72 120 220 48 450 48 C 680 48 828 120 792 330 C 812 490 720 556 450 556 C 180 556 88 490 108 330 Z"
  />
  <Paired>
    <Freckles spots={[(150, 205, 7), (138, 240, 5), (312, 500, 12)]}/>
    <Eye x={384} y={452} size={33}/>
  </Paired>
  <Mouth x={450} y={515}/>
}
