c126f281019d61c049a6
