// A rough sketch of the land, as SVG polygons of longitudes and latitudes. It's only there to show
// which way the cube is facing.

pub table Land     | outline: Str {
  north_america    | """
    -168,66 -157,71 -128,70 -110,68 -95,69 -85,69 -82,66 -93,62 -93,57 -82,55 -80,51 -77,56 -77,62
    -70,60 -64,59 -56,52 -66,49 -60,46 -70,43 -76,38 -76,35 -81,31 -80,25 -84,30 -94,29 -98,26
    -96,19 -91,19 -87,21 -88,16 -83,15 -82,9 -77,8 -81,7 -87,13 -95,16 -105,20 -114,31 -110,23
    -117,32 -124,40 -124,48 -135,58 -147,61 -163,55 -158,58 -166,61 -161,64
    """
  south_america    | """
    -77,8 -72,12 -62,10 -52,5 -50,0 -35,-6 -39,-13 -41,-22 -48,-26 -54,-35 -58,-38 -65,-41 -66,-47
    -69,-51 -66,-55 -74,-52 -74,-42 -71,-30 -70,-18 -76,-14 -81,-5 -80,0
    """
  greenland        | "-72,78 -60,82 -30,83 -18,80 -22,70 -39,65 -43,60 -50,62 -55,70 -59,75"
  baffin           | "-90,73 -78,73 -62,66 -66,62 -77,65 -73,68"
  africa           | """
    -6,36 10,37 11,34 19,30 22,33 32,31 37,20 43,12 51,12 48,5 39,-4 41,-15 35,-20 35,-24 28,-33
    19,-35 15,-27 12,-18 14,-11 9,-1 9,4 4,6 -8,4 -17,13 -17,21 -10,30
    """
  madagascar       | "49,-12 50,-16 47,-25 44,-24 44,-17"
  eurasia          | """
    -9,37 -9,43 -1,44 -4,48 8,54 9,57 12,54 21,55 24,59 29,60 22,61 24,66 17,62 18,59 13,56 11,59
    6,58 5,62 15,68 27,71 41,67 60,69 70,73 80,73 104,78 113,74 130,71 142,73 160,70 180,69 180,65
    164,60 162,55 157,51 156,57 160,61 143,59 136,55 141,52 135,43 128,39 129,35 126,35 125,39
    118,39 122,30 117,23 106,20 109,12 105,9 100,13 100,7 104,1 98,8 97,17 94,17 91,23 80,15 78,8
    73,18 67,25 57,26 50,30 48,29 52,24 56,25 60,22 54,17 44,13 39,21 34,29 36,37 27,37 27,41
    41,41 38,46 31,46 28,42 23,40 22,37 19,42 13,46 18,40 16,38 15,40 9,44 3,43 -1,37
    """
  britain          | "-5,50 1,51 0,54 -3,59 -6,57 -3,54"
  iceland          | "-24,66 -15,66 -14,64 -21,63"
  japan            | "130,32 140,35 142,41 145,43 142,45 139,38 132,35"
  sumatra_and_java | "95,5 104,-1 106,-6 115,-8 106,-8 101,-3"
  borneo           | "109,1 117,7 119,4 116,-4 110,-3"
  new_guinea       | "131,-1 142,-3 150,-10 143,-8 138,-8 137,-5"
  australia        | """
    114,-22 122,-18 126,-14 131,-12 137,-12 136,-15 140,-18 142,-11 146,-19 153,-26 150,-37 144,-38
    137,-34 131,-32 116,-35
    """
  new_zealand      | "173,-35 178,-38 174,-42 169,-47 166,-46 174,-39"
}
