2025-01-01 17 72 97 8 32 15 63 97 57 60 83 48 26 12 62 3 49 55 77 97 98 0 89 57
2025-01-02 34 92 29 75 13 40 3 2 3 83 69 1 48 87 27 54 92 3 67 28 97 56 63 70
2025-01-03 29 44 29 86 28 97 58 37 2 53 71 82 12 23 80 92 37 15 95 42 92 91 64 54
2025-01-04 64 85 24 38 36 75 63 64 50 75 4 61 31 95 51 53 85 22 46 70 89 99 86 94
2025-01-05 47 11 56 84 65 13 99 20 66 50 47 62 93 3 60 5 39 90 78 75 74 50 82 21
2025-01-06 21 64 29 1 98 25 69 70 29 51 65 44 73 45 58 34 84 70 77 93 0 49 94 65
2025-01-07 16 66 99 71 26 54 7 61 46 72 70 25 64 52 62 45 53 44 0 68 69 79 78 42
2025-01-08 58 76 3 29 81 22 70 74 23 11 70 32 4 86 9 10 2 57 1 96 96 35 31 34
2025-01-09 14 79 23 44 37 8 21 20 32 67 21 84 34 82 91 37 58 89 41 63 60 14 3 39
2025-01-10 49 43 53 24 33 13 32 93 65 26 77 55 2 28 2 50 18 4 92 20 57 90 64 86
2025-01-11 54 69 28 80 88 66 57 28 67 83 3 50 86 73 41 84 80 54 7 94 38 16 27 6
2025-01-12 39 9 9 39 38 95 20 53 72 32 16 1 71 4 75 27 72 58 21 99 90 79 65 4
2025-01-13 48 25 44 12 26 73 86 55 75 24 63 13 85 49 37 64 63 2 41 78 51 36 2 20
2025-01-14 25 41 72 17 43 54 27 34 86 12 48 70 44 87 68 62 98 68 30 8 92 5 10 17
2025-01-15 21 21 68 27 34 97 42 76 64 32 47 43 43 14 37 30 77 99 91 62 17 74 70 98
2025-01-16 13 41 5 52 9 48 18 16 43 14 78 75 48 9 73 70 28 72 10 34 46 37 72 68
2025-01-17 14 58 35 13 5 37 1 78 85 1 11 52 14 5 24 30 75 53 20 14 57 21 87 30
2025-01-18 20 95 13 55 48 69 37 70 32 91 61 40 12 26 83 40 5 3 1 37 92 76 40 57
2025-01-19 50 40 51 8 8 40 76 58 14 32 27 79 99 69 88 60 84 45 33 23 69 26 39 25
2025-01-20 31 46 10 35 11 96 57 11 83 73 82 43 29 49 39 5 41 23 40 74 38 31 42 12
2025-01-21 69 78 74 76 11 31 28 2 31 51 9 34 70 9 93 9 2 81 1 37 96 45 63 60
2025-01-22 19 12 64 99 41 9 65 85 22 22 99 19 18 40 39 13 90 65 77 37 16 26 18 69
2025-01-23 92 4 99 40 79 86 70 95 88 26 22 38 55 68 20 6 91 85 31 32 99 8 87 57
2025-01-24 55 70 32 69 56 68 58 1 50 43 21 33 62 3 82 53 73 2 7 88 45 74 17 75
2025-01-25 16 17 33 35 50 72 51 22 78 11 29 62 0 22 67 40 64 83 56 87 81 93 28 30
2025-01-26 40 63 87 61 28 91 52 43 71 78 93 83 35 82 28 6 9 97 65 82 47 20 65 98
2025-01-27 26 39 38 88 38 70 47 21 89 89 94 59 76 10 15 77 65 73 48 22 19 32 54 27
2025-01-28 72 92 96 6 63 87 50 91 81 44 49 65 21 69 93 5 67 11 32 80 12 34 94 10
2025-01-29 17 99 78 84 87 89 10 56 30 48 55 50 21 41 56 16 79 62 27 15 55 76 68 52
2025-01-30 15 84 37 35 31 48 95 71 0 24 67 56 74 2 3 80 77 31 33 26 22 36 18 69
2025-01-31 25 34 39 74 96 32 87 57 21 69 45 62 53 15 98 26 73 49 26 36 13 3 15 72
2025-02-01 95 1 69 37 86 97 92 83 17 9 64 47 73 39 55 64 86 45 97 67 41 0 15 56
2025-02-02 91 57 44 39 69 51 43 93 87 73 63 14 82 48 48 26 71 0 35 81 76 92 94 93
2025-02-03 65 25 59 76 66 52 95 91 39 89 21 57 79 85 67 25 46 67 0 86 49 74 54 51
2025-02-04 43 79 74 93 89 95 8 63 95 31 81 83 37 80 2 52 92 80 19 81 99 50 34 22
2025-02-05 98 9 99 77 1 44 33 90 52 87 69 38 19 59 33 62 21 59 65 5 34 65 12 95
2025-02-06 75 54 8 45 8 84 56 2 21 64 90 20 88 11 51 81 88 35 77 38 26 67 26 30
2025-02-07 42 34 8 9 89 66 84 47 59 65 71 94 6 21 38 83 94 91 71 34 45 78 94 29
2025-02-08 50 71 51 22 61 33 78 42 91 28 33 78 90 31 84 3 79 51 40 55 97 31 34 24
2025-02-09 9 80 93 21 74 56 74 93 18 77 33 58 67 20 17 99 17 91 56 46 39 96 51 30
2025-02-10 14 91 26 91 87 39 8 13 29 50 41 63 12 23 5 7 76 2 96 27 87 4 63 90
2025-02-11 67 92 78 56 43 84 35 15 78 88 22 12 28 51 29 63 57 48 96 21 29 30 36 59
2025-02-12 70 74 49 27 57 91 33 42 63 75 14 27 10 5 1 0 61 40 49 74 36 25 51 20
2025-02-13 97 82 19 3 1 49 18 85 69 7 72 48 32 16 10 59 83 38 1 4 68 7 67 16
2025-02-14 5 35 99 15 55 11 24 3 63 81 16 95 35 87 24 84 57 49 42 80 34 33 82 81
2025-02-15 31 31 7 75 75 22 44 54 77 89 71 81 66 7 45 70 52 68 25 91 68 54 84 8
2025-02-16 91 34 95 78 92 96 9 32 22 12 19 7 26 54 5 6 81 11 65 60 64 47 12 40
2025-02-17 5 16 68 4 56 85 16 50 97 90 57 3 94 67 34 11 32 41 10 38 4 49 7 93
2025-02-18 33 40 94 16 33 48 14 86 38 12 54 31 64 71 26 42 43 65 50 74 61 13 16 83
2025-02-19 57 67 71 92 74 89 66 68 3 37 95 20 25 47 49 66 41 12 52 44 16 73 8 5
2025-02-20 38 83 68 40 53 38 40 45 34 41 95 95 66 64 1 67 15 19 40 93 41 41 73 8
2025-02-21 57 35 61 58 46 94 48 10 74 7 17 6 67 62 73 32 31 89 73 95 43 46 82 47
2025-02-22 51 39 59 76 43 68 64 21 3 18 32 87 28 72 17 14 23 98 52 93 79 6 12 69
2025-02-23 87 34 91 13 26 33 8 80 73 67 82 10 9 27 82 22 65 55 2 75 47 62 90 36
2025-02-24 28 25 76 63 30 54 57 86 46 69 24 61 92 9 32 52 25 1 95 68 98 48 65 62
2025-02-25 9 51 78 65 74 74 54 5 45 58 0 24 38 89 88 82 0 69 15 38 65 95 40 99
2025-02-26 69 82 73 70 36 67 52 69 66 52 77 80 74 39 57 38 16 64 56 75 17 70 98 20
2025-02-27 32 81 1 54 94 84 72 4 47 53 51 36 84 96 85 2 11 11 0 49 34 59 34 47
2025-02-28 81 95 61 98 43 49 58 14 61 45 18 53 18 2 22 33 47 16 75 36 52 33 65 36
2025-03-01 94 53 88 35 55 42 99 62 27 91 62 51 91 54 11 8 16 26 19 29 93 3 13 32
2025-03-02 19 61 99 12 51 83 92 23 0 11 54 78 6 70 27 68 54 44 6 83 13 94 70 86
2025-03-03 53 85 94 15 33 87 35 22 61 90 6 27 86 82 11 49 15 85 57 37 87 65 63 50
2025-03-04 14 77 61 13 19 49 78 89 25 21 66 32 53 95 68 36 63 81 69 27 97 79 43 62
2025-03-05 13 1 96 93 84 44 90 34 7 69 80 56 38 97 12 29 65 35 34 90 31 52 18 16
2025-03-06 32 24 52 71 80 76 7 68 77 65 19 52 34 35 61 89 39 34 62 27 63 47 76 60
2025-03-07 30 43 22 77 97 23 94 74 88 57 68 19 7 64 41 67 88 17 82 97 27 40 79 63
2025-03-08 61 42 15 16 17 89 32 28 11 81 68 89 6 72 22 87 14 28 72 25 64 72 84 39
2025-03-09 54 41 0 99 2 39 78 28 10 95 28 35 87 80 43 34 76 92 66 48 2 15 42 44
2025-03-10 17 14 32 98 18 87 73 5 44 9 11 92 13 38 40 31 34 67 6 46 3 10 17 51
2025-03-11 47 92 81 88 30 12 86 42 35 1 65 41 14 45 82 92 16 77 34 51 11 86 73 79
2025-03-12 92 67 60 72 53 68 50 38 28 80 38 70 17 6 76 65 14 22 30 27 55 35 69 2
2025-03-13 32 68 34 67 33 60 16 51 90 13 95 47 8 83 69 46 69 71 92 64 87 74 3 79
2025-03-14 39 57 87 16 19 9 74 18 86 27 61 98 42 46 37 20 19 48 56 51 15 76 18 34
2025-03-15 37 85 87 81 77 1 68 1 82 16 48 95 71 12 58 3 99 55 76 86 54 35 47 52
2025-03-16 51 77 59 6 12 60 99 4 82 90 89 0 5 14 75 17 67 65 97 45 70 34 72 83
2025-03-17 45 60 89 31 79 30 13 71 45 20 14 99 5 90 40 54 93 44 32 84 80 98 7 78
2025-03-18 55 53 48 45 37 96 43 56 89 30 81 78 66 18 7 43 86 14 65 22 69 82 80 62
2025-03-19 43 96 90 15 74 2 61 26 49 80 22 50 91 29 12 31 42 42 84 31 86 59 95 60
2025-03-20 47 63 83 98 84 92 24 55 56 51 69 15 73 62 34 16 19 1 48 53 13 3 83 9
2025-03-21 23 58 98 48 85 64 36 19 19 67 13 32 2 59 50 81 90 94 29 68 89 50 0 69
2025-03-22 31 54 20 84 22 43 84 30 9 99 68 71 20 22 48 74 2 65 27 54 30 5 66 92
2025-03-23 24 89 64 88 78 83 68 9 31 50 99 59 15 72 82 6 49 11 71 12 82 61 5 66
2025-03-24 30 99 1 2 39 59 35 92 53 21 76 17 71 90 40 98 68 81 57 64 53 70 21 89
2025-03-25 50 89 49 25 63 35 46 19 33 72 35 22 99 92 79 10 93 46 43 18 33 32 32 44
2025-03-26 49 35 72 59 1 19 16 32 28 25 9 74 68 79 25 69 54 91 30 73 17 70 58 50
2025-03-27 91 25 10 80 9 19 85 7 3 95 51 48 53 87 17 75 76 16 86 68 69 9 30 48
2025-03-28 17 36 25 84 92 50 45 95 22 28 38 90 18 44 62 68 37 11 65 38 26 90 59 2
2025-03-29 37 79 75 13 78 47 96 56 32 79 7 6 40 20 16 80 13 14 55 81 75 31 95 26
2025-03-30 64 64 50 15 90 27 49 84 66 17 91 74 32 92 0 91 15 25 97 72 48 84 61 69
2025-03-31 78 29 34 4 81 21 85 85 70 64 29 52 35 98 84 53 51 34 63 12 85 16 23 71
2025-04-01 2 58 96 5 62 27 50 93 68 43 31 12 9 86 95 5 54 56 24 22 76 64 24 65
2025-04-02 49 66 46 25 29 46 84 75 96 99 8 43 6 58 5 78 22 18 36 60 5 74 64 8
2025-04-03 72 50 11 51 65 73 82 38 50 34 45 60 6 70 61 2 54 38 75 95 40 19 76 75
2025-04-04 71 35 8 77 99 46 53 50 66 3 73 74 14 4 73 67 1 12 42 43 47 96 70 4
2025-04-05 81 47 74 9 62 81 10 69 57 42 64 69 0 20 41 46 27 18 74 18 75 13 51 40
2025-04-06 65 53 46 43 33 77 47 4 91 8 98 80 31 33 96 50 70 36 73 79 10 9 90 21
2025-04-07 34 52 10 16 36 70 92 82 33 30 26 12 35 92 61 6 94 65 38 26 69 9 70 40
2025-04-08 43 37 66 17 4 56 46 95 4 3 40 53 95 20 71 5 90 75 89 84 80 67 54 23
2025-04-09 25 29 14 75 16 75 64 15 92 34 58 25 7 46 58 42 78 92 45 28 81 1 1 62
2025-04-10 4 21 32 70 5 1 29 97 10 67 22 4 67 25 26 56 36 31 62 64 47 41 50 83
2025-04-11 9 24 76 23 24 87 79 38 74 54 78 60 46 2 62 2 13 84 80 73 85 79 55 90
2025-04-12 74 43 43 9 82 53 24 89 65 63 77 72 84 70 64 61 76 87 94 73 98 57 77 60
2025-04-13 21 34 86 67 38 72 97 50 77 69 33 32 39 1 77 96 5 58 58 45 29 65 56 26
2025-04-14 89 60 42 89 80 18 49 55 6 82 14 45 1 32 96 69 94 6 39 48 1 41 43 39
2025-04-15 75 6 26 91 10 42 15 85 82 8 16 99 88 37 52 77 43 29 3 82 89 88 23 96
2025-04-16 98 96 64 95 73 82 46 38 37 48 53 67 59 9 25 52 29 77 5 79 30 80 28 31
2025-04-17 91 50 48 26 79 19 92 38 95 92 46 0 91 90 87 39 56 63 21 86 18 3 47 55
2025-04-18 70 43 65 62 40 77 14 74 82 37 70 84 35 54 1 39 96 11 81 62 14 64 28 77
2025-04-19 95 82 95 33 55 47 29 6 13 76 65 65 65 20 16 37 6 8 27 0 86 7 54 93
2025-04-20 91 2 8 7 1 4 68 43 42 2 78 1 71 27 60 25 34 37 74 70 66 32 29 23
2025-04-21 26 50 7 30 71 89 57 4 42 41 52 15 2 72 23 64 81 11 97 23 27 28 22 38
2025-04-22 12 7 40 92 18 8 56 19 29 5 95 36 44 7 75 11 56 25 29 85 23 15 7 25
2025-04-23 6 95 93 14 11 95 28 36 91 32 67 54 31 92 4 92 32 97 24 41 44 45 58 97
2025-04-24 84 78 48 86 49 11 54 31 62 43 22 77 83 14 30 9 98 55 35 68 38 42 96 47
2025-04-25 52 58 46 45 40 50 60 65 2 47 16 38 21 38 72 16 70 91 93 19 21 58 82 80
2025-04-26 19 17 20 10 78 32 30 45 82 40 21 35 60 39 9 54 19 70 45 57 13 19 87 40
2025-04-27 8 87 23 61 68 4 5 92 24 83 45 94 46 64 45 64 80 85 47 43 83 15 23 48
2025-04-28 4 34 78 91 26 7 31 38 41 72 51 31 46 98 6 29 37 89 72 0 25 12 17 28
2025-04-29 47 64 34 18 20 29 9 39 73 65 65 69 76 69 55 56 74 65 60 23 65 45 25 55
2025-04-30 9 35 26 29 97 18 17 98 26 2 20 62 46 23 6 46 10 78 30 86 89 27 11 56
2025-05-01 82 83 25 77 43 21 73 88 85 90 2 27 40 61 70 4 6 46 63 71 44 17 62 8
2025-05-02 65 40 85 94 72 85 39 77 40 73 11 61 43 53 9 33 8 84 82 41 2 23 41 28
2025-05-03 40 33 32 39 62 53 1 37 20 81 37 6 14 55 55 78 27 35 45 98 83 92 72 63
2025-05-04 73 36 77 32 86 22 41 18 45 12 50 45 66 95 72 89 24 50 57 19 61 89 31 4
2025-05-05 93 81 31 10 94 9 4 66 64 60 72 61 89 41 66 21 72 90 63 50 1 49 70 92
2025-05-06 71 94 57 21 75 75 47 6 92 47 45 56 30 88 82 84 69 38 11 56 97 45 24 20
2025-05-07 17 56 5 46 72 43 22 72 62 61 1 73 29 78 7 56 83 20 65 26 51 59 15 40
2025-05-08 33 17 21 42 16 23 94 79 67 39 29 70 90 54 59 58 65 70 39 21 66 78 64 39
2025-05-09 75 26 36 86 19 87 0 43 15 54 48 91 83 65 94 22 79 56 57 68 56 46 26 6
2025-05-10 10 92 13 12 68 49 17 56 50 23 60 57 66 75 4 75 24 75 57 62 49 37 44 99
2025-05-11 96 22 76 34 23 99 3 71 7 85 8 70 29 57 40 56 42 95 13 49 6 95 59 35
2025-05-12 52 59 42 64 12 21 51 69 54 78 94 61 64 19 40 18 44 17 78 24 28 27 58 83
2025-05-13 19 13 89 13 54 6 58 19 47 71 41 35 50 1 49 62 91 57 38 94 91 38 82 74
2025-05-14 49 40 96 37 22 12 62 23 57 19 58 13 68 15 68 40 40 63 86 71 81 43 92 74
2025-05-15 40 71 75 59 41 62 88 50 68 27 21 30 68 25 76 31 6 99 41 79 97 7 42 53
2025-05-16 3 44 46 46 76 76 84 52 26 36 28 40 50 89 49 85 99 22 1 49 83 44 77 99
2025-05-17 78 28 29 8 78 40 49 26 90 37 12 55 0 44 11 52 19 14 68 93 22 96 43 18
2025-05-18 48 55 41 69 81 89 66 35 26 24 20 21 68 20 18 15 56 74 66 16 55 17 42 77
2025-05-19 93 89 87 40 76 17 2 45 99 22 28 30 88 63 75 62 4 83 11 17 68 60 72 18
2025-05-20 26 46 90 17 35 94 44 8 49 60 3 67 59 25 92 30 26 88 0 92 89 38 5 34
2025-05-21 66 24 9 13 98 14 51 42 13 57 91 73 66 90 83 61 85 35 18 55 47 82 44 96
2025-05-22 49 52 55 47 70 26 25 8 18 30 30 2 30 85 50 58 78 56 72 12 6 22 67 0
2025-05-23 5 55 35 53 16 30 88 98 84 47 53 99 43 74 95 6 64 58 16 88 66 46 74 7
2025-05-24 44 15 31 81 81 15 55 19 2 46 16 19 36 3 60 81 3 61 8 96 75 55 11 60
2025-05-25 69 77 64 12 16 68 86 90 50 82 77 69 52 30 66 48 61 93 40 56 14 8 26 75
2025-05-26 78 89 47 13 12 45 13 25 14 88 83 75 11 0 65 55 30 11 39 62 78 7 73 54
2025-05-27 71 38 50 80 5 85 76 3 35 79 61 56 28 34 41 99 61 56 68 7 34 65 22 95
2025-05-28 90 56 58 37 74 75 23 41 65 84 50 97 85 88 52 87 71 76 50 61 96 80 28 39
2025-05-29 2 8 18 63 14 46 33 39 69 38 17 13 64 17 58 4 57 60 93 72 41 69 47 16
2025-05-30 91 1 68 25 98 34 79 8 59 36 1 82 34 92 64 88 2 72 51 14 12 87 41 77
2025-05-31 79 81 89 88 73 57 11 78 63 67 43 75 86 5 24 21 7 78 14 5 15 71 67 39
2025-06-01 96 25 20 68 19 29 27 11 64 45 88 72 55 34 78 17 36 73 31 8 76 33 7 2
2025-06-02 55 78 36 60 54 55 8 23 27 98 86 4 81 96 54 53 45 45 65 18 22 28 29 7
2025-06-03 46 8 57 41 27 28 32 19 88 90 66 48 13 61 87 93 78 0 60 39 33 99 89 37
2025-06-04 26 16 88 81 48 84 4 98 48 58 68 3 16 29 63 82 12 37 89 79 55 25 66 42
2025-06-05 12 31 31 62 73 14 22 63 45 90 82 76 81 79 55 51 70 53 96 3 80 51 18 54
2025-06-06 16 7 37 49 78 55 81 12 25 76 34 61 76 54 33 65 98 13 41 19 71 91 68 33
2025-06-07 86 86 3 71 84 93 12 98 47 58 33 96 12 36 17 10 52 90 48 3 61 74 92 16
2025-06-08 99 98 71 50 62 98 29 65 3 48 7 52 76 10 31 86 5 58 10 37 78 5 44 98
2025-06-09 5 8 9 5 74 39 45 39 11 68 60 79 45 41 98 21 80 45 67 31 41 77 29 31
2025-06-10 81 98 89 27 39 39 68 41 91 38 75 0 84 61 32 84 29 18 30 20 10 33 51 25
2025-06-11 17 21 70 79 9 40 49 90 27 20 4 57 27 51 14 89 39 98 28 92 81 37 65 83
2025-06-12 57 43 10 8 9 29 15 67 59 91 71 58 1 76 21 58 55 69 14 24 1 31 39 27
2025-06-13 66 77 37 39 33 44 34 36 6 3 1 80 99 56 5 26 9 40 57 84 38 14 31 86
2025-06-14 14 24 3 24 81 17 79 76 87 85 3 56 93 3 71 29 60 22 68 1 28 17 8 2
2025-06-15 17 41 73 10 66 69 33 24 50 1 69 35 45 33 69 49 51 67 67 68 59 35 11 23
2025-06-16 97 61 72 50 17 79 26 67 3 66 6 40 18 28 40 50 5 52 93 75 60 64 8 88
2025-06-17 4 16 71 52 69 49 69 34 75 5 27 24 38 90 48 38 66 2 72 34 24 68 66 94
2025-06-18 68 20 29 11 26 61 21 6 84 51 36 1 19 12 5 90 75 55 60 22 27 72 59 84
2025-06-19 13 84 51 28 8 16 43 64 60 63 65 84 47 55 74 31 56 33 51 45 49 72 29 48
2025-06-20 79 13 23 87 76 80 44 9 3 53 75 63 7 97 58 14 80 82 97 29 58 44 65 11
2025-06-21 42 86 4 35 75 67 98 78 42 16 73 21 55 87 39 91 56 93 31 62 95 49 3 64
2025-06-22 32 15 36 33 3 72 10 41 80 65 84 23 28 37 94 10 21 58 47 51 81 99 57 86
2025-06-23 60 85 84 13 72 62 72 10 85 4 7 2 35 4 34 39 22 68 61 79 91 87 43 2
2025-06-24 58 43 30 28 44 94 91 7 2 56 65 25 50 19 22 29 10 50 5 22 40 0 58 68
2025-06-25 79 67 20 4 54 28 32 86 66 56 24 5 77 91 48 52 51 65 54 34 56 43 72 3
2025-06-26 10 60 93 95 53 20 55 20 69 65 99 64 93 64 79 22 34 52 95 61 36 44 90 58
2025-06-27 50 70 48 36 30 45 69 69 91 90 67 28 33 2 84 9 33 90 49 20 33 98 75 32
2025-06-28 62 2 20 61 14 28 19 14 49 7 22 8 12 59 70 93 83 59 3 7 34 6 67 60
2025-06-29 94 82 26 45 76 56 14 43 40 48 83 49 37 10 29 92 56 71 44 54 55 90 93 95
2025-06-30 55 75 34 23 19 6 42 45 48 8 80 75 40 73 22 18 97 92 80 14 68 26 61 90
2025-07-01 29 45 78 67 80 91 20 98 26 38 21 95 17 82 51 54 62 44 90 99 4 68 9 3
2025-07-02 47 31 19 27 50 56 65 75 34 54 76 43 61 43 10 75 78 7 99 17 71 95 60 22
2025-07-03 11 1 8 3 23 35 24 92 58 51 91 69 65 34 89 87 33 71 49 13 90 50 59 30
2025-07-04 9 93 93 40 17 87 77 3 80 90 48 81 7 37 44 98 84 2 88 79 56 40 74 1
2025-07-05 97 68 40 93 50 88 97 93 6 74 87 57 87 88 83 12 54 51 94 15 72 2 1 99
2025-07-06 71 76 52 97 44 22 51 94 5 18 36 66 89 78 52 82 21 72 60 92 37 74 76 32
2025-07-07 94 86 4 99 50 69 75 52 18 41 21 58 50 73 71 84 16 64 82 10 77 75 78 50
2025-07-08 33 50 62 93 4 80 94 37 20 81 34 49 35 15 32 1 15 85 13 59 19 59 30 30
2025-07-09 5 28 10 13 12 93 4 74 84 14 5 32 53 18 44 14 6 49 78 79 28 20 68 73
2025-07-10 62 21 45 77 50 65 72 85 21 41 67 9 80 96 6 1 73 38 12 57 11 0 84 6
2025-07-11 94 35 70 39 75 79 97 32 58 49 15 82 28 39 82 85 99 16 65 64 95 3 46 90
2025-07-12 57 12 55 86 19 35 14 47 32 97 27 42 79 18 71 28 78 0 29 90 61 45 82 16
2025-07-13 52 85 43 54 79 56 14 32 6 67 37 91 65 40 25 26 29 94 30 48 44 32 0 62
2025-07-14 98 64 17 54 97 61 11 66 35 12 28 13 54 51 18 14 85 56 66 85 27 20 27 34
2025-07-15 46 90 41 44 95 32 72 96 19 3 28 32 61 99 76 68 2 43 2 22 89 25 33 82
2025-07-16 29 9 54 88 47 88 47 96 98 24 13 0 50 43 73 42 87 52 43 75 88 32 51 96
2025-07-17 78 35 98 45 78 9 55 28 78 60 44 98 36 91 3 13 76 67 6 21 79 96 28 98
2025-07-18 68 56 37 54 51 79 0 8 50 19 93 75 26 60 85 50 63 12 52 82 21 91 84 63
2025-07-19 27 83 39 71 99 4 38 37 17 32 82 65 38 60 17 55 42 66 41 26 35 5 39 64
2025-07-20 73 37 63 38 33 20 37 33 42 19 33 49 86 56 84 63 92 21 49 5 11 74 26 40
2025-07-21 6 66 95 39 5 53 13 79 80 89 41 16 1 44 30 79 45 66 55 91 30 66 10 4
2025-07-22 42 2 83 56 3 21 95 35 85 78 26 54 37 80 21 5 4 63 49 69 87 84 14 48
2025-07-23 36 55 6 29 42 53 75 73 62 76 26 74 65 86 11 43 81 51 83 22 99 30 66 62
2025-07-24 9 81 53 86 50 27 32 99 0 36 4 33 99 10 23 79 32 96 57 88 55 39 12 38
2025-07-25 6 61 22 32 70 26 16 5 86 51 70 1 72 64 38 0 93 48 43 12 32 20 76 89
2025-07-26 25 9 22 99 89 87 73 82 48 67 72 92 2 28 51 87 2 85 0 67 53 97 78 98
2025-07-27 22 6 94 99 50 83 53 24 20 28 11 78 57 69 69 42 85 85 32 24 64 76 32 49
2025-07-28 31 85 37 79 32 91 18 91 80 34 46 74 92 35 64 82 28 98 24 68 84 2 13 27
2025-07-29 35 21 94 41 28 20 83 82 4 77 28 49 33 32 27 81 33 48 5 98 4 19 92 63
2025-07-30 55 38 46 51 99 45 79 25 36 35 33 61 79 19 74 45 18 49 7 9 33 9 99 63
2025-07-31 26 58 39 5 34 43 0 88 86 78 63 55 55 54 96 46 77 92 62 97 24 94 55 50
2025-08-01 37 12 10 93 20 90 43 46 72 54 90 48 15 48 6 55 77 25 14 29 88 61 49 22
2025-08-02 87 17 28 79 12 88 44 41 64 56 98 21 48 80 61 72 23 4 64 25 87 31 97 16
2025-08-03 15 35 71 1 0 47 36 27 6 39 84 86 18 16 8 91 20 75 53 34 97 16 9 24
2025-08-04 97 20 77 53 27 50 69 62 22 77 8 63 31 26 9 87 19 31 24 78 78 89 18 70
2025-08-05 33 8 98 96 73 47 10 45 67 35 22 84 72 60 55 71 73 90 71 28 16 70 75 15
2025-08-06 55 94 54 47 28 56 86 71 50 42 85 72 23 6 98 6 47 79 59 20 84 92 59 73
2025-08-07 47 45 19 58 25 69 61 68 36 76 26 16 77 28 36 13 85 11 83 29 54 65 27 85
2025-08-08 38 63 91 7 48 26 81 89 6 39 95 38 79 26 54 1 97 58 41 53 31 82 13 21
2025-08-09 64 6 94 48 20 2 65 63 62 47 70 54 3 82 76 85 55 49 30 66 1 71 80 5
2025-08-10 83 25 82 40 4 17 56 89 22 57 18 18 32 64 48 88 11 65 15 9 89 49 61 46
2025-08-11 26 4 67 52 28 61 25 21 30 25 67 85 43 82 89 38 61 98 78 73 64 30 97 27
2025-08-12 36 15 98 72 1 97 4 79 40 11 67 83 22 58 69 10 52 92 17 69 5 91 17 40
2025-08-13 85 95 45 57 95 24 51 59 10 50 46 1 36 27 74 45 47 80 0 12 57 97 51 39
2025-08-14 89 22 38 94 83 28 95 42 42 27 5 6 2 90 23 76 59 41 91 4 34 75 67 34
2025-08-15 8 91 81 31 1 16 96 52 44 34 63 4 49 14 39 88 53 96 31 29 66 74 55 72
2025-08-16 33 1 0 19 99 60 90 97 19 44 9 76 31 71 82 70 19 16 51 17 78 88 93 42
2025-08-17 24 16 17 77 88 14 16 99 4 76 35 34 45 0 18 89 1 8 58 91 55 91 50 39
2025-08-18 87 17 50 54 96 46 57 44 37 60 23 34 1 39 29 88 6 63 7 0 10 76 59 0
2025-08-19 81 31 16 91 50 94 78 49 28 75 79 35 23 92 27 20 11 42 44 11 15 71 29 26
2025-08-20 42 71 68 57 99 90 10 55 73 45 21 23 79 13 45 23 87 63 78 10 58 55 27 8
2025-08-21 8 85 81 32 42 50 47 74 41 55 66 79 76 83 9 24 52 44 67 94 63 44 88 15
2025-08-22 57 42 1 28 38 52 85 86 17 24 35 90 65 78 5 20 74 39 7 84 14 34 81 75
2025-08-23 14 23 90 81 71 57 72 31 59 55 6 18 63 46 64 37 95 48 11 72 55 16 87 89
2025-08-24 65 29 54 62 8 75 92 46 68 66 23 7 90 26 24 2 44 30 30 90 67 67 83 52
2025-08-25 71 53 21 30 0 28 65 68 7 83 19 70 11 3 18 69 34 29 46 42 93 17 12 32
2025-08-26 52 45 76 5 70 7 86 58 4 93 81 40 39 38 86 94 49 39 49 61 37 86 15 74
2025-08-27 87 83 1 91 13 54 9 26 15 80 1 31 60 9 27 43 27 37 36 59 59 89 71 73
2025-08-28 91 65 26 89 59 48 10 93 3 9 38 92 79 57 26 92 37 53 23 82 77 85 50 48
2025-08-29 93 59 28 31 63 1 37 34 60 63 45 96 14 75 92 88 85 96 15 27 88 57 49 27
2025-08-30 53 7 93 22 97 89 87 49 54 47 67 18 8 65 91 20 5 74 99 27 97 64 69 92
2025-08-31 59 83 39 38 60 17 2 90 57 55 85 86 74 44 55 91 46 27 98 34 26 85 59 73
2025-09-01 60 34 87 79 53 36 35 56 8 14 41 57 87 86 36 66 29 65 40 31 19 20 32 90
2025-09-02 31 52 3 86 54 50 28 17 9 10 21 59 77 93 48 28 37 77 50 34 1 36 19 15
2025-09-03 94 55 36 94 85 38 88 53 70 7 84 95 87 19 12 98 21 66 62 55 14 7 45 82
2025-09-04 40 39 4 39 57 4 44 36 71 80 27 33 95 35 21 36 65 43 71 11 89 4 16 16
2025-09-05 49 41 43 60 21 37 3 96 33 2 69 81 78 72 2 53 69 59 98 3 79 65 49 13
2025-09-06 15 73 72 2 49 11 63 27 45 74 4 52 60 69 40 24 1 16 60 60 32 55 80 65
2025-09-07 12 53 57 70 66 37 11 6 54 19 44 99 25 10 58 46 14 75 77 42 84 12 26 77
2025-09-08 40 20 20 42 98 10 26 95 37 71 74 8 62 72 59 64 56 49 46 66 98 81 67 60
2025-09-09 22 86 18 0 22 39 22 83 81 19 26 99 17 88 31 58 17 10 62 64 70 49 50 78
2025-09-10 81 95 54 69 82 64 87 87 55 60 35 61 16 85 84 25 48 4 35 78 17 56 27 19
2025-09-11 49 56 80 86 7 44 90 28 85 19 36 75 99 87 72 99 62 42 19 76 81 92 8 84
2025-09-12 79 50 85 9 9 0 3 85 9 11 16 70 32 7 26 55 43 87 35 84 45 25 87 20
2025-09-13 52 10 45 14 54 57 42 64 13 1 84 7 18 52 98 76 91 27 25 8 85 20 58 65
2025-09-14 3 41 89 79 37 84 39 19 57 6 5 36 20 97 3 79 40 3 18 32 13 29 32 83
2025-09-15 73 63 63 24 9 16 36 3 82 30 20 98 86 22 31 75 78 58 13 0 25 72 46 83
2025-09-16 81 21 34 12 10 38 29 48 38 69 17 38 17 38 68 15 38 66 12 98 97 26 56 51
2025-09-17 81 96 12 3 50 61 82 0 37 88 60 60 47 23 26 61 70 25 66 94 68 82 28 17
2025-09-18 55 89 95 25 91 46 62 29 6 31 14 46 8 89 5 27 55 42 94 52 57 56 58 84
2025-09-19 76 95 78 83 82 57 47 5 26 87 33 16 66 97 94 13 97 53 25 41 13 0 94 82
2025-09-20 28 25 91 49 24 38 39 84 99 47 29 3 86 31 76 35 39 23 85 89 14 1 44 93
2025-09-21 19 88 72 96 49 62 58 99 87 14 28 76 44 7 10 30 21 25 54 17 95 48 51 75
2025-09-22 45 10 4 70 58 73 45 36 89 47 95 42 47 1 14 49 38 34 7 85 97 65 61 35
2025-09-23 6 62 40 90 54 94 58 74 71 65 28 21 65 5 51 32 24 40 25 94 14 78 21 53
2025-09-24 53 72 32 77 92 16 11 33 30 89 35 73 23 58 54 2 18 39 65 17 18 52 4 59
2025-09-25 64 95 63 66 92 5 49 13 88 93 37 52 59 13 83 68 54 52 3 33 76 7 37 33
2025-09-26 41 64 3 17 69 7 27 40 94 12 20 38 95 52 66 99 18 10 67 63 66 8 54 46
2025-09-27 80 19 58 51 78 41 87 36 63 71 9 67 17 2 80 11 26 77 76 89 46 61 65 18
2025-09-28 98 22 89 16 54 97 5 9 45 81 94 89 39 87 32 92 46 47 39 52 51 60 56 47
2025-09-29 41 79 89 52 19 16 89 61 32 81 88 32 54 73 60 77 6 37 67 63 44 63 16 57
2025-09-30 18 82 89 60 19 29 42 99 8 87 70 72 75 46 21 53 80 52 38 34 28 78 1 83
2025-10-01 61 45 10 33 62 92 50 58 5 54 32 62 67 19 41 18 26 94 48 15 14 41 18 60
2025-10-02 80 66 57 67 19 63 19 7 24 90 51 42 82 94 33 62 37 4 55 10 27 3 73 40
2025-10-03 51 37 31 38 55 44 56 41 87 95 35 15 86 47 4 36 26 92 75 13 77 93 33 2
2025-10-04 33 42 14 51 58 37 69 35 47 18 63 7 13 48 56 40 0 59 80 30 17 40 19 26
2025-10-05 62 21 36 44 28 82 98 89 85 26 78 7 77 58 35 85 86 59 59 60 46 54 54 8
2025-10-06 28 44 7 41 13 85 49 69 91 88 63 42 18 25 8 34 63 62 59 40 59 69 10 63
2025-10-07 76 35 93 69 82 14 90 73 16 53 11 95 18 48 12 54 93 71 27 18 0 71 86 79
2025-10-08 14 12 10 82 42 15 86 74 71 82 47 53 87 50 9 52 82 57 38 95 99 55 56 50
2025-10-09 79 69 77 17 58 77 61 49 13 42 35 80 18 33 84 5 12 99 21 93 84 4 0 41
2025-10-10 43 5 20 53 56 79 2 55 70 72 51 15 86 50 7 3 17 30 64 62 83 49 40 16
2025-10-11 36 78 17 72 72 17 70 18 97 18 75 30 92 25 3 27 62 71 58 46 60 81 54 67
2025-10-12 0 53 30 90 48 34 79 3 98 67 41 13 65 99 31 54 32 16 66 59 72 97 70 47
2025-10-13 32 15 94 95 95 11 91 44 51 56 46 53 86 64 56 63 48 68 3 6 62 41 97 29
2025-10-14 13 2 44 9 91 22 88 60 15 29 18 58 94 9 21 80 35 96 60 88 46 23 29 5
2025-10-15 37 83 56 69 70 58 76 36 31 1 38 60 19 25 25 23 39 9 32 21 50 80 99 75
2025-10-16 38 95 98 23 58 50 87 11 45 77 45 29 0 69 79 21 58 79 16 36 49 19 43 43
2025-10-17 32 0 18 24 32 27 80 0 7 82 4 58 36 28 67 96 82 14 95 9 77 19 25 22
2025-10-18 3 55 20 21 56 41 6 57 79 64 45 90 36 74 16 69 78 66 6 31 14 57 62 29
2025-10-19 65 40 14 85 39 19 34 81 53 33 14 2 0 47 64 23 7 41 20 5 4 3 33 31
2025-10-20 3 92 37 61 92 92 76 82 63 43 75 11 25 22 44 91 95 11 47 18 46 24 59 48
2025-10-21 57 44 78 75 10 31 29 12 30 11 93 39 66 47 10 15 75 76 46 31 71 36 99 80
2025-10-22 39 15 21 91 52 27 59 17 99 25 10 55 9 48 19 73 31 38 32 77 65 92 73 61
2025-10-23 49 15 13 84 46 58 61 84 50 27 75 42 19 80 34 41 81 25 76 5 84 51 34 41
2025-10-24 13 80 16 26 47 60 80 41 72 5 7 90 58 17 58 63 65 96 27 35 32 78 19 36
2025-10-25 15 40 28 43 40 25 97 15 53 27 53 99 17 65 68 11 49 3 49 17 50 44 79 97
2025-10-26 66 50 77 18 93 84 11 97 87 66 29 96 25 62 60 48 98 91 40 32 71 1 67 96
2025-10-27 67 89 94 93 33 3 48 94 66 50 18 21 78 33 12 52 14 90 61 51 6 62 10 72
2025-10-28 10 28 43 49 78 86 84 43 45 91 85 96 32 30 52 17 96 28 87 51 79 93 5 31
2025-10-29 24 72 18 72 43 23 13 98 26 53 6 65 42 68 96 91 46 44 84 90 55 29 44 99
2025-10-30 48 9 28 59 16 45 80 47 11 59 65 53 48 99 33 9 58 59 85 19 33 90 88 1
2025-10-31 67 46 54 30 44 90 59 42 56 66 96 1 18 91 97 30 88 12 28 34 46 28 72 23
2025-11-01 56 45 47 89 4 89 85 23 49 68 45 44 84 70 73 52 38 65 33 58 10 6 13 71
2025-11-02 34 95 39 27 54 71 74 25 31 35 11 53 50 87 64 36 37 77 62 11 52 28 89 25
2025-11-03 61 15 65 45 72 96 69 10 4 10 41 31 56 11 24 4 56 16 10 87 60 8 6 18
2025-11-04 63 16 88 63 55 61 37 1 77 32 69 81 15 76 11 80 68 71 79 46 4 29 69 85
2025-11-05 71 19 2 96 48 5 16 42 85 49 71 9 77 99 57 39 41 26 54 61 8 48 97 32
2025-11-06 0 83 84 80 13 38 93 28 72 73 48 1 50 9 83 75 11 31 8 53 67 57 70 39
2025-11-07 64 98 4 18 63 62 79 47 19 70 14 26 34 69 1 63 80 84 75 57 18 18 40 51
2025-11-08 56 34 77 58 75 47 90 50 98 86 79 73 10 2 27 70 28 31 78 86 44 55 71 97
2025-11-09 12 10 3 99 29 82 42 30 92 25 67 20 70 10 65 20 7 38 81 32 75 90 87 42
2025-11-10 44 54 47 98 26 0 78 74 63 16 22 48 0 23 2 33 46 98 27 52 84 24 31 53
2025-11-11 84 75 25 53 73 48 5 21 74 0 80 26 12 7 37 18 70 50 78 46 23 75 97 85
2025-11-12 21 20 65 18 63 82 11 57 23 99 36 34 44 56 31 73 90 5 93 29 83 27 34 30
2025-11-13 95 90 55 94 91 35 91 30 46 62 52 25 58 65 86 67 40 5 29 28 69 19 54 15
2025-11-14 69 9 97 53 54 65 48 76 58 12 25 7 50 26 69 89 27 55 67 95 65 91 78 65
2025-11-15 77 60 96 47 81 13 48 81 86 97 37 65 47 40 22 53 84 69 31 24 9 29 10 32
2025-11-16 87 53 94 28 63 82 32 4 50 44 51 59 53 26 6 36 29 19 18 43 84 84 95 69
2025-11-17 86 37 78 74 57 54 86 38 47 94 40 33 29 58 50 95 42 4 74 99 26 99 87 12
2025-11-18 84 80 17 31 45 18 91 64 57 96 51 32 1 53 40 18 40 8 26 49 26 51 78 65
2025-11-19 70 11 86 81 59 27 14 17 48 14 49 98 66 75 92 97 31 59 98 61 69 10 20 96
2025-11-20 0 45 7 72 58 17 96 63 49 25 93 24 77 7 43 25 61 35 95 22 70 63 64 95
2025-11-21 67 53 6 19 24 1 39 53 88 9 23 82 3 48 37 65 18 36 17 21 38 65 29 85
2025-11-22 39 57 79 27 65 24 89 6 26 77 48 41 45 84 49 98 5 86 50 11 20 63 19 45
2025-11-23 39 23 5 88 61 59 45 44 44 79 65 95 69 27 99 69 17 30 53 85 8 30 32 38
2025-11-24 68 59 42 80 56 2 62 90 62 16 3 54 49 23 36 71 88 48 24 75 86 51 94 89
2025-11-25 3 31 82 61 43 46 56 39 10 7 66 40 20 17 6 46 60 30 78 82 90 5 4 1
2025-11-26 61 58 59 98 54 31 51 22 13 31 36 38 29 3 13 26 54 85 36 63 96 35 39 14
2025-11-27 80 59 17 35 40 39 75 69 43 4 38 25 32 59 64 92 67 28 96 0 40 58 14 8
2025-11-28 54 45 32 5 17 88 89 83 64 39 47 43 51 22 99 6 59 41 20 76 29 61 20 79
2025-11-29 54 69 50 14 39 97 11 78 58 20 75 55 62 81 17 94 8 3 71 89 68 61 73 76
2025-11-30 68 16 30 5 68 38 52 87 73 59 32 72 44 70 42 66 46 72 4 23 54 28 63 80
2025-12-01 47 84 32 92 95 96 31 8 78 33 37 65 98 4 37 61 61 90 20 11 86 75 67 70
2025-12-02 25 6 73 74 66 43 36 8 71 77 28 75 83 21 18 87 92 55 80 78 40 81 90 25
2025-12-03 77 99 59 85 23 0 97 25 6 2 9 49 46 55 24 20 0 54 4 31 7 50 14 47
2025-12-04 47 70 76 17 48 66 81 12 95 40 62 80 0 59 30 51 71 10 55 76 75 48 2 44
2025-12-05 65 37 29 50 63 51 47 6 7 52 77 54 75 20 88 18 42 24 18 62 52 40 96 98
2025-12-06 0 46 47 46 93 10 96 49 16 91 82 4 18 6 93 39 33 42 5 10 16 17 30 40
2025-12-07 26 96 20 56 25 52 47 16 39 75 23 58 3 73 22 93 80 15 4 95 18 53 84 37
2025-12-08 65 96 27 7 9 77 67 99 65 69 90 54 93 34 88 60 71 56 59 82 74 79 10 72
2025-12-09 43 13 38 29 99 5 30 14 26 22 83 96 50 96 51 81 16 72 29 71 82 26 62 88
2025-12-10 75 82 19 87 94 80 96 14 49 56 45 85 2 77 61 81 62 98 7 31 78 36 22 64
2025-12-11 77 60 8 95 40 11 33 89 66 38 86 16 69 81 7 40 10 18 64 89 16 22 85 99
2025-12-12 3 78 68 0 7 8 96 69 46 61 6 87 67 82 86 68 9 58 58 72 86 2 35 45
2025-12-13 57 10 44 8 22 22 96 73 0 73 50 24 72 85 28 19 62 15 44 67 86 62 76 13
2025-12-14 92 79 69 87 22 64 39 12 38 11 79 14 73 41 68 56 73 94 74 36 56 36 96 64
2025-12-15 56 68 59 75 19 38 74 34 9 85 36 4 72 50 91 16 62 74 83 98 93 91 41 85
2025-12-16 33 15 73 37 55 28 31 49 69 74 9 51 86 16 32 5 87 32 98 30 43 10 33 48
2025-12-17 13 16 30 62 41 59 52 99 10 65 74 59 4 55 25 50 72 73 87 98 33 78 79 96
2025-12-18 16 17 48 7 2 82 6 56 0 44 65 57 41 23 89 85 26 92 56 79 27 84 25 49
2025-12-19 42 99 90 56 35 35 20 38 85 11 98 79 77 70 9 67 79 61 73 75 69 31 12 63
2025-12-20 15 57 64 69 21 14 89 82 41 66 91 48 74 28 66 12 57 29 14 97 11 60 32 73
2025-12-21 65 38 2 42 77 87 49 31 55 19 64 72 57 8 60 32 52 94 69 73 71 8 90 15
2025-12-22 49 15 34 48 4 11 69 44 9 50 86 60 61 95 85 82 82 20 51 5 33 50 86 50
2025-12-23 49 57 1 91 86 31 68 16 9 63 51 26 13 98 88 91 59 25 51 81 51 55 3 35
2025-12-24 2 99 5 62 94 53 16 99 76 22 95 24 64 48 36 10 70 5 52 90 18 59 20 38
2025-12-25 5 83 38 74 37 4 78 67 41 37 4 62 11 20 94 81 99 86 96 76 49 89 80 63
2025-12-26 33 57 2 53 4 37 98 6 44 25 43 23 31 17 11 5 12 19 39 40 63 75 73 76
2025-12-27 60 2 49 73 69 48 30 94 67 18 70 98 13 53 70 49 28 71 1 76 73 71 40 52
2025-12-28 49 71 80 85 27 16 55 22 14 72 14 92 38 22 45 60 63 98 67 20 75 34 81 89
2025-12-29 30 33 9 91 65 41 31 83 78 71 28 33 99 20 81 16 7 59 45 16 79 31 38 94
2025-12-30 5 54 57 63 95 6 22 71 48 85 87 63 83 92 40 39 35 20 45 85 67 95 93 47
2025-12-31 11 96 54 31 89 46 12 45 31 91 8 46 86 68 84 84 87 39 5 72 45 66 1 49