test "different numbers give different texts" {
  topic = each(Topic.all)
  count = variety(topic) * 2 + 1
  expect Set.of(List.filled_by(count, number => text(topic, number))).size == count
}

test text {
  :full_name, 3672 => "Ada O'Brien"
  :email, 3672     => "ada.obrien@example.org"
  :email, 9072     => "ada.obrien2@example.org"
  :country, 60     => "Argentina 3"
  :username, 1     => "aisha_abbott"
  :street, 241     => "2 Ash Avenue"
  :city, 30        => "Alderdale"
  :sentence, 0     => "The customer approved the address after lunch."
}
