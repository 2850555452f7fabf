test "different numbers give different texts" {
  topic = each(Topic.all)
  expect Set.of(List.filled_by(variety(topic), number => text(topic, number))).size
    == variety(topic)
}

test text {
  :full_name, 3672 => "Ada O'Brien"
  :email, 3672     => "ada.obrien@example.org"
  :username, 1     => "aisha_abbott"
  :street, 241     => "2 Ash Avenue"
  :city, 30        => "Alderdale"
  :sentence, 0     => "The customer approved the address after lunch."
}
