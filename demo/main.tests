test "the film's three scenes are found, and only the fireball forces the curve" {
  var mapper = Mapper.new(television, film.frames_per_second)
  var cuts = List<Int>(), forced = List<Int>()
  for number in 0..film.frame_count {
    var frame = film.frame(number, 32, 18)
    match mapper.fit(edit frame).change {
      :cut => cuts.push(number)
      :forced => forced.push(number)
      :eased => {}
      :restored => panic("nothing was previewed")
    }
  }

  expect cuts == [0, 192, 240]
  expect forced == List.filled_by(11, i => 62 + i)
}
