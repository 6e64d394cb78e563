room 0,desk,chair
room 1,desk,chair
room 2,desk,chair
room 3,desk,chair
room 4,desk,chair
room 5,desk,chair
room 6,desk,chair
room 7,desk,chair
room 8,desk,chair
room 9,desk,chair
room 10,desk,chair
room 11,desk,chair
room 12,desk,chair
room 13,desk,chair
room 14,desk,chair
room 15,desk,chair
room 16,desk,chair
room 17,desk,chair
room 18,desk,chair
room 19,desk,chair
room 20,desk,chair
room 21,desk,chair
room 22,desk,chair
room 23,desk,chair
room 24,desk,chair
room 25,desk,chair
room 26,desk,chair
room 27,desk,chair
room 28,desk,chair
room 29,desk,chair
room 30,desk,chair
room 31,desk,chair
room 32,desk,chair
room 33,desk,chair
room 34,desk,chair
room 35,desk,chair
room 36,desk,chair
room 37,desk,chair
room 38,desk,chair
room 39,desk,chair
room 40,desk,chair
room 41,desk,chair
room 42,desk,chair
room 43,desk,chair
room 44,desk,chair
room 45,desk,chair
room 46,desk,chair
room 47,desk,chair
room 48,desk,chair
room 49,desk,chair
room 50,desk,chair
room 51,desk,chair
room 52,desk,chair
room 53,desk,chair
room 54,desk,chair
room 55,desk,chair
room 56,desk,chair
room 57,desk,chair
room 58,desk,chair
room 59,desk,chair
room 0,desk,chair
room 1,desk,chair
room 2,desk,chair
room 3,desk,chair
room 4,desk,chair
room 5,desk,chair
room 6,desk,chair
room 7,desk,chair
room 8,desk,chair
room 9,desk,chair
room 10,desk,chair
room 11,desk,chair
room 12,desk,chair
room 13,desk,chair
room 14,desk,chair
room 15,desk,chair
room 16,desk,chair
room 17,desk,chair
room 18,desk,chair
room 19,desk,chair
room 20,desk,chair
room 21,desk,chair
room 22,desk,chair
room 23,desk,chair
room 24,desk,chair
room 25,desk,chair
room 26,desk,chair
room 27,desk,chair
room 28,desk,chair
room 29,desk,chair
room 30,desk,chair
room 31,desk,chair
room 32,desk,chair
room 33,desk,chair
room 34,desk,chair
room 35,desk,chair
room 36,desk,chair
room 37,desk,chair
room 38,desk,chair
room 39,desk,chair
room 40,desk,chair
room 41,desk,chair
room 42,desk,chair
room 43,desk,chair
room 44,desk,chair
room 45,desk,chair
room 46,desk,chair
room 47,desk,chair
room 48,desk,chair
room 49,desk,chair
room 50,desk,chair
room 51,desk,chair
room 52,desk,chair
room 53,desk,chair
room 54,desk,chair
room 55,desk,chair
room 56,desk,chair
room 57,desk,chair
room 58,desk,chair
room 59,desk,chair
