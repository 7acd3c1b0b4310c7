import ../life/reef { Reef }

test "no coral grows over the middle of a crevice" {
  reef = Reef(vec2(24, 16))
  corals = plant(reef).filter(colony => on_rock.has(colony.kind))
  expect corals.size > 300
  expect corals.all(coral => reef.crevices.all(at => (at - coral.at).length() > coral.radius))
}
