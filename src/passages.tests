import ./samples { collection_of }

fn parts_at(cuts: [Position]) -> List<Text> {
  all = collection_of("ka,2", "leaf ka:1\na.1 ཀ་ཁ་ག\na.2\nb blank")
  cut(all.rows, cuts).map(
    part => part
      .map(passage => match passage.content {
        :text(text) => "{positions.cite(all, passage.start)}={text}"
        else => "{passage.content}"
      })
      .join(" ")
  )
}

test "cuts a line twice, and keeps empty lines and blank sides" {
  expect parts_at([Position { row: 0, offset: 6 }, Position { row: 0, offset: 12 }])
    == ["ka:1a.1=ཀ་", "ka:1a.1/2=ཁ་", "ka:1a.1/3=ག ka:1a.2= blank gap"]
}

test "cuts at the start, at one point and at the end leave empty parts" {
  expect parts_at([0, 1, 1, 4, 4].map(row => Position { row }))
    == ["", "ka:1a.1=ཀ་ཁ་ག", "", "ka:1a.2= blank gap", "", ""]
}

test "every part that touches a cut inside a gap shows the gap" {
  inside = Position { row: 3, offset: positions.inside_gap }
  expect parts_at([Position { row: 3 }, inside, inside])[1..] == ["gap", "gap", "gap"]
}
