// What a request is told when its dates are running out.
import server/scenarios
import ../main { columns, output_of, with_parish }
import ./parishes { half_year }

test "a request whose last date is today isn't told that the date has passed" with scenarios {
  rows = """
    {columns}
    R1,2027-02-07,Nguyen,Lan Nguyen,Minh Nguyen,2027-02-07,,,,,yes,
    R2,2027-02-07,Rossi,Gina Rossi,Paolo Rossi,2027-02-03,,,4,,,
    R3,2027-02-07,Okafor,Ada Okafor,Ben Okafor,2027-02-03,,,3,,,

    """
  with_parish(half_year, rows, () => {
    expect output_of("plan p", today: "2027-02-07") == """
      Waiting: 3
        R1: Minh Nguyen, from Lan Nguyen
          Waiting for Sunday, February 7, 2027: a Mass can't be booked on the day itself
        R2: Paolo Rossi, from Gina Rossi
          Waiting for Wednesday, February 3, 2027: a Mass can't be booked on the day itself
        R3: Ben Okafor, from Ada Okafor
          Waiting for Wednesday, February 3, 2027: the date has passed

      Forwarded: 0

      Placed: 0

      """
    expect output_of("confirmations p", today: "2027-02-07")
        .count("waiting list, because a Mass can't be booked on the day itself.\n")
      == 2
    expect output_of("plan p", today: "2027-02-08").count(": the date has passed\n") == 3
  })
}

test "a request isn't told that there is no Mass at its date when today has one" with scenarios {
  rows = """
    {columns}
    R1,2027-02-07,Nguyen,Lan Nguyen,Minh Nguyen,2027-02-07,,,1,,yes,
    R2,2027-02-07,Rossi,Gina Rossi,Paolo Rossi,2027-02-08,,,,,,

    """
  with_parish(half_year, rows, () => {
    expect output_of("plan p", today: "2027-02-07") == """
      Waiting: 2
        R1: Minh Nguyen, from Lan Nguyen
          Waiting for Sunday, February 7, 2027: its remaining dates have no Mass
        R2: Paolo Rossi, from Gina Rossi
          Waiting for Monday, February 8, 2027: there is no Mass at that date and time

      Forwarded: 0

      Placed: 0

      """
  })
}
