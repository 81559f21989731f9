// Drawings that show one case each. The generators in scribbles.tests turned them up, and they're
// written out here so that they stay the same when a generator changes.
import ./scribbles { labelled, line, ring }
import ./sketch { Stroke }

// It can stand on its two long fingers, but not if it crouches for the others.
pub fn stands_beside_little_fingers() -> List<Stroke> {
  [
    ring(360.0, 220.0, 57.6),
    line([(302.0, 205.0), (253.0, 192.0)]),
    line([(403.0, 232.0), (497.0, 257.0), (553.0, 347.0), (568.0, 362.0), (567.0, 367.0)]),
    line([
      (323.0, 265.0), (274.0, 324.0), (248.0, 415.0), (265.0, 433.0), (363.0, 424.0),
      (408.0, 344.0),
    ]),
    line([(363.0, 257.0), (363.0, 262.0), (457.0, 300.0), (470.0, 300.0)]),
  ]
}

// It once pushed a fingertip that wasn't planted through the floor.
pub fn fingertip_sinker() -> List<Stroke> {
  [
    ring(360.0, 220.0, 91.0),
    line([(430.0, 216.0), (484.0, 213.0)]),
    line([(299.0, 145.0), (271.0, 110.0)]),
    line([
      (320.0, 174.0), (303.0, 154.0), (250.0, 81.0), (174.0, 53.0), (151.0, 36.0), (133.0, 45.0),
    ]),
    line([(349.0, 133.0), (342.0, 79.0), (292.0, 19.0), (320.0, 0.0)]),
    line([(328.0, 174.0), (315.0, 156.0)]),
    line([
      (371.0, 159.0), (374.0, 145.0), (288.0, 143.0), (294.0, 102.0), (287.0, 65.0), (283.0, 8.0),
      (315.0, 0.0),
    ]),
    line([
      (365.0, 297.0), (369.0, 359.0), (401.0, 405.0), (468.0, 450.0), (453.0, 450.0),
      (555.0, 450.0), (598.0, 450.0),
    ]),
    line([(408.0, 292.0), (432.0, 328.0), (444.0, 322.0), (440.0, 260.0)]),
  ]
}

// A knuckle goes between 9.99 and 10 below the floor.
pub fn dips_just_enough() -> List<Stroke> {
  [
    ring(360.0, 220.0, 77.0),
    line([(416.0, 234.0), (475.0, 248.0), (518.0, 220.0), (616.0, 228.0), (662.0, 253.0)]),
    line([
      (393.0, 290.0), (421.0, 352.0), (414.0, 363.0), (400.0, 417.0), (382.0, 450.0),
      (316.0, 450.0), (303.0, 450.0),
    ]),
    line([(349.0, 157.0), (347.0, 145.0), (306.0, 123.0), (310.0, 157.0), (304.0, 206.0)]),
    line([
      (282.0, 235.0), (264.0, 239.0), (222.0, 237.0), (189.0, 241.0), (107.0, 225.0), (50.0, 208.0),
      (25.0, 200.0),
    ]),
    line([
      (385.0, 146.0), (418.0, 49.0), (414.0, 0.0), (353.0, 0.0), (376.0, 0.0), (478.0, 0.0),
      (569.0, 0.0),
    ]),
    line([(413.0, 195.0), (442.0, 181.0), (445.0, 182.0), (503.0, 205.0)]),
    line([(400.0, 196.0), (493.0, 139.0), (553.0, 102.0), (556.0, 12.0), (638.0, 18.0)]),
  ]
}

// With no remedy, a knuckle would go 10.02 below the floor.
pub fn dips_just_too_far() -> List<Stroke> {
  [
    ring(360.0, 130.0, 64.0),
    line([(404.0, 84.0), (451.0, 36.0), (432.0, 6.0)]),
    line([(404.0, 176.0), (488.0, 266.0), (720.0, 236.0), (524.0, 450.0), (704.0, 450.0)]),
    line([(423.0, 119.0), (463.0, 112.0), (450.0, 96.0)]),
    line([
      (416.0, 100.0), (500.0, 54.0), (519.0, 133.0), (546.0, 155.0), (560.0, 31.0), (659.0, 95.0),
      (702.0, 172.0),
    ]),
  ]
}

// It heaves so far at a time that it gets well ahead of the treadmill's camera, and well behind.
pub fn wide_heaver() -> List<Stroke> {
  [
    ring(360.0, 130.0, 27.0),
    line([(374.0, 153.0), (407.0, 208.0), (472.0, 120.0)]),
    line([(339.0, 146.0), (222.0, 234.0), (95.0, 0.0), (0.0, 0.0), (286.0, 0.0), (117.0, 0.0)]),
  ]
}

// Among its labelled loops is a thin one whose tip bends back to the palm.
pub fn loop_that_bends_back() -> List<Stroke> {
  [
    ring(360.0, 220.0, 23.3),
    labelled(line([(349.0, 219.0), (352.0, 216.0)]), :finger),
    labelled(
      line([
        (380.0, 239.0), (310.0, 244.0), (407.0, 206.0), (335.0, 226.0), (378.0, 231.0),
        (415.0, 207.0),
      ]),
      :finger,
    ),
    labelled(
      line([
        (360.0, 221.0), (342.0, 228.0), (435.0, 248.0), (361.0, 232.0), (288.0, 236.0),
        (330.0, 192.0),
      ]),
      :finger,
    ),
  ]
}

// It claws along on three curly fingers, and lurches as it does.
pub fn wide_clawer() -> List<Stroke> {
  [
    labelled(ring(360.0, 150.0, 28.0), :palm),
    line([
      (380.0, 169.0), (414.0, 201.0), (449.0, 221.0), (457.0, 224.0), (464.0, 228.0),
      (470.0, 232.0), (476.0, 236.0), (481.0, 242.0), (486.0, 247.0), (489.0, 253.0),
      (491.0, 259.0), (493.0, 265.0), (493.0, 270.0), (492.0, 276.0), (490.0, 281.0),
      (487.0, 286.0), (483.0, 290.0), (478.0, 294.0), (473.0, 297.0), (466.0, 299.0),
      (459.0, 301.0), (452.0, 302.0), (444.0, 302.0), (437.0, 301.0), (429.0, 299.0),
      (421.0, 297.0), (414.0, 294.0), (407.0, 290.0), (400.0, 285.0), (395.0, 281.0),
      (390.0, 275.0), (386.0, 270.0), (383.0, 264.0), (381.0, 258.0), (380.0, 252.0),
      (380.0, 246.0), (381.0, 241.0), (383.0, 236.0), (387.0, 231.0), (391.0, 227.0),
      (396.0, 224.0), (402.0, 221.0), (408.0, 219.0), (415.0, 217.0), (423.0, 217.0),
      (431.0, 217.0), (438.0, 218.0), (446.0, 220.0), (454.0, 223.0), (461.0, 226.0),
      (468.0, 230.0),
    ]),
    line([
      (376.0, 173.0), (426.0, 243.0), (522.0, 222.0), (569.0, 221.0), (571.0, 228.0),
      (573.0, 236.0), (573.0, 243.0), (574.0, 251.0), (573.0, 257.0), (572.0, 264.0),
      (570.0, 270.0), (567.0, 275.0), (564.0, 279.0), (561.0, 283.0), (557.0, 285.0),
      (552.0, 287.0), (547.0, 287.0), (542.0, 287.0), (537.0, 285.0), (532.0, 283.0),
      (527.0, 279.0), (522.0, 275.0), (518.0, 270.0), (513.0, 264.0), (509.0, 258.0),
      (506.0, 251.0), (503.0, 244.0), (501.0, 236.0), (499.0, 229.0), (498.0, 222.0),
      (498.0, 214.0), (499.0, 207.0), (500.0, 201.0), (502.0, 195.0), (504.0, 190.0),
      (507.0, 186.0), (511.0, 182.0), (515.0, 179.0), (519.0, 178.0), (524.0, 177.0),
      (529.0, 178.0), (534.0, 179.0), (539.0, 182.0), (545.0, 185.0), (549.0, 189.0),
      (554.0, 194.0), (558.0, 200.0), (562.0, 206.0), (566.0, 213.0), (569.0, 220.0),
      (571.0, 228.0), (572.0, 235.0),
    ]),
    line([
      (343.0, 172.0), (336.0, 179.0), (328.0, 185.0), (320.0, 191.0), (311.0, 195.0),
      (302.0, 199.0), (293.0, 201.0), (284.0, 202.0), (275.0, 202.0), (266.0, 201.0),
      (258.0, 199.0), (250.0, 196.0), (242.0, 191.0), (235.0, 186.0), (230.0, 180.0),
      (225.0, 173.0), (221.0, 165.0), (218.0, 157.0), (216.0, 148.0), (215.0, 139.0),
      (216.0, 129.0), (217.0, 120.0), (220.0, 111.0), (224.0, 102.0), (228.0, 93.0), (234.0, 85.0),
      (240.0, 77.0), (248.0, 70.0), (256.0, 64.0), (264.0, 59.0), (273.0, 55.0), (282.0, 52.0),
      (291.0, 51.0), (300.0, 50.0), (309.0, 50.0), (318.0, 52.0), (326.0, 55.0), (334.0, 59.0),
      (341.0, 63.0), (347.0, 69.0), (353.0, 76.0), (357.0, 83.0), (361.0, 91.0), (363.0, 100.0),
      (364.0, 109.0), (364.0, 118.0), (363.0, 128.0), (361.0, 137.0), (358.0, 146.0),
    ]),
  ]
}
