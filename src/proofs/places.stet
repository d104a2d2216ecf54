// Why the search for the nearest free point may stop before it has tried the whole sheet.
part of places

proof fn outside_is_further(place: Place, center: Point, reach: Int, point: Point) {
  require center.x == place.x.floor_div(place.parts), center.y == place.y.floor_div(place.parts)
  require reach >= 0
  claim point.is_within(reach, center)
    or place.remoteness(point) > (reach * place.parts) * (reach * place.parts)

  further_on_an_axis(place.x, place.parts, reach, point.x)
  further_on_an_axis(place.y, place.parts, reach, point.y)
}

proof fn further_on_an_axis(exact: Int, parts: Int, reach: Int, whole: Int) {
  spec apart = whole * parts - exact

  require parts > 0, reach >= 0

  claim apart * apart >= 0
  claim if (whole - exact.floor_div(parts)).abs() > reach {
    apart * apart > (reach * parts) * (reach * parts)
  }

  if (whole - exact.floor_div(parts)).abs() > reach {
    product_grows(reach * parts + 1, reach * parts + 1, apart.abs(), apart.abs())
  }
}
