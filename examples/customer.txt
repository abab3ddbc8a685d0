# The terminal's time sheet
2027-03-03 11:00                      notice  # when the holds were passed
2027-03-03 15:00 to 2027-03-06 12:00  work
2027-03-04 08:00 to 13:00             rain    # port weather station
2027-03-04 12:00 to 16:00             ship crane
2027-03-08 08:00 to 2027-03-10 18:00  work
2027-03-08 13:00 to 19:00             rain
2027-03-10 06:00 to 10:00             ship crane
2027-03-10 18:00                      completed
