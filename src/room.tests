test "a full server takes no new row, and only as much growth as it has room for" {
  for (left, most_bytes) in [(Room.little, 1_024), (Room.nothing, 0)] {
    left.check_growth(most_bytes)
    expect left.check_growth(most_bytes + 1) fails error.Error { status: 507, .. }
    expect left.check_addition() fails error.Error { status: 507, .. }
  }
}
