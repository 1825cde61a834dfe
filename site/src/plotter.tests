import ./plan/bead { route_through }

test "the drawing is the whole line, in millimeters, on a sheet the size of the board" {
  expect svg(route_through([(5, 1000), (12_345, 1007), (29_999, 22_990)])) == """
    <svg xmlns="http://www.w3.org/2000/svg" width="300mm" height="230mm" viewBox="0 0 300 230">
    <polyline fill="none" stroke="black" stroke-width="0.5" points="0.05,10.00 123.45,10.07 299.99,229.90"/>
    </svg>
    """
}
