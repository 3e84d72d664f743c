import ./places { Place }
import ./samples { plain_club }

// Each entry is a number of pairs in one building, and how many km north it is.
fn sizes_found(buildings: [(Size, F64)]) -> List<Int> {
  var club = List<Pair>()
  for (size, km) in buildings {
    for pair in plain_club(size) {
      club.push(Pair { ..pair, home: Place { latitude: km / 111.2, longitude: 0.0 } })
    }
  }

  find(club, 5.0).map(town => town.size)
}

test sizes_found {
  [(3, 0.0)]                                  => [3]
  [(3, 0.0), (3, 100.0)]                      => [6]
  [(12, 0.0), (9, 4.0), (9, 8.0)]             => [30]
  [(12, 0.0), (9, 6.0), (15, 5000.0)]         => [9, 12, 15]
  [(1, 0.0), (11, 7.0), (7, 30.0), (2, 40.0)] => [9, 12]
  [(4, 0.0), (4, 6.0), (4, 12.0), (9, 30.0)]  => [9, 12]
  [(13, 0.0), (12, 50.0)]                     => [12, 13]
  [(13, 0.0), (15, 50.0), (14, 100.0)]        => [15, 27]
}
