{
  "starts": [97, 300, 332, 500, 541, 700, 757,  900, 1150],
  "ends":  [202, 330, 400, 540, 560, 750, 767, 1070, 1205],
  "chars":  [40,  28,  20,  10,  80,  25,   4,   30,   20],
  "cuts": [100, 200, 620],
  "rules": {
    "frameRate": {"count": 24000, "seconds": 1001},
    "readingSpeed": {"count": 17, "seconds": 1},
    "minGap": 2,
    "maxShift": 12,
    "beforeCut": 11,
    "afterCut": 11,
    "minDuration": 20,
    "maxDuration": 168,
    "minPause": 12,
    "videoEnd": 1200
  }
}
