
3291230730 3915 5 3 3733
