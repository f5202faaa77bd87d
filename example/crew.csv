date,crew,note
2027-02-01,21,
2027-02-06,24,Three fitters join off Galle
2027-02-13,21,The fitters leave off Port Louis
