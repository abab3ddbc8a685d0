# The master's statement of facts
2027-03-03 08:00                      notice  # by email
2027-03-03 15:00 to 2027-03-06 12:00  work
2027-03-04 10:00 to 13:00             rain    # deck log, page 12
2027-03-04 12:00 to 16:00             ship crane
2027-03-08 08:00 to 2027-03-10 18:00  work
2027-03-08 13:00 to 19:00             rain
2027-03-10 18:00                      completed
