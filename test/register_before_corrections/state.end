
699734766 25521 44 2 4812
