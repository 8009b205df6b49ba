test "a ticket is good only while it's held" with Tickets = OpenTickets() {
  file = attachments.fake_file("a dump")
  {
    ticket = Ticket { hash: "a" }
    Tickets.add(ticket.hash, file)
    expect Tickets.file_for(ticket.hash) == file and Tickets.file_for("b") is none
  }

  expect Tickets.file_for("a") is none
}
