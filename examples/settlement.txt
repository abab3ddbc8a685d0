owner concedes: 1  # the holds had failed
Customer concedes: Ship Crane
