# One older applicant and two young ones. The other facts take each of their choices.
born = 1970-05-05, 2001-11-15, 2003-02-10
