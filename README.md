# The Pigeon's Way Home

Paste in some numbers, and a child draws them in crayon. There's a house at the first one and a
pigeon at the last. He will not fly. He goes home by bus, and each bus is a stretch of your own
line, which he gets on where it was at exactly his height. The trip is drawn past today in pale
crayon, and each stretch glows where it came from. If no buses go home, he waits and looks at you.

```
                        \   |  /
                          .-~~-.  _.         BUS     _
                       - ( o  O )             |     (o>
                          '._u./ --           | <\__/ )
                        /    |   \            |  \_))/
 5,200                             ⣲⡟      ⣀⡿======LL====⡇  _____
                                  ⢼⠋⣿   ⢠⣠⠟⠈      :      ⢸ |1 [][\
                                 ⢰⠛/⣿ ⢠⣀⠟⠛  /     :      ⠘⡄'o---o'
                     ⢠          ⢀⡿/ ⢻⣄⣿⠋/  /      :       ⡇
                     ⢽⢧         ⢿/  /⣷⠁/  /       :       ⢸    _____
                     ⣷⠈⣿⣴     ⢀⢷⣟  /  // / //     :       ⠈⢆⣀⡄|2 [][\
                    ⢀⠯/⠙⠻⣆    ⣼/     /  /         :        ⠈ ⢸'o---o'
                    ⣼/  /⣷    ⡧  /  /  /  /       :           ⢇       _____
                    ⡷  / ⠈⡿⣗ ⣸⠉ // /  // / //     :            ⠣⠒⢣   |3 [][\
             ~~ ⣠  ⢾⠁    / ⢿ ⣽ // /  /  /  /      :              ⠈⢆ ⡀'o---o'~~
          /\_n  ⣿⡆ ⣽ /  /  /⣿⠏/  /  /  /  / /     :               ⠈⢦⢳    /\_n
        /_____\ ⣯⣯ ⣯/           // /  ////  /     :                  ⢇ /_____\
        |+  _ |⢲⠋⠹⣦⠏  /  /  /     /  /  /  /      :                  ⠘⡄|+  _ |
 1,100  |__|_||⠟ /⣿  ///// ////  /     /  //      :                   ⠱|__|_||
 ,vWWwW*.vWwv,ww*,*,W,WW.,*"Www.,*wW"w".",,*w,w,"...vv.v.",wWwW*v..,v.w,v,,v"v"
                ╰4╯   ╰─2──╯3       1╯                   1╯╰──2───╯3╰4╯
               2024-01                          today    after (close up)

 i drew your 36 numbers. the house is at 1,200, where you began. the pigeon is
 at 5,200. he will not fly. i asked.
 1. he took last March again. he was the only one on it.
    5,200 down to 3,800: got on at 2026-02, off at 2026-03
 ...
```

## Run it

    stet build
    tmp/main                                  # then paste numbers, or say "sample"
    echo 1 4 1 7 3 6 | tmp/main
    echo fewer | tmp/main samples/savings.txt --color --width 100

It needs a font with braille. It's in color on a terminal, and in a pipe with `--color`.

Paste a list such as `7, 6.5, 8`, or one number on each line after its name, such as
`2026-03 $1,200`, `14 March 2026, 7.5` or `week 3: 82`. An empty line ends the paste. Decimals take
a point, and a comma before three digits marks thousands. With dates, the captions know the months.

So that it draws your numbers and no others:
- Two numbers on a line may really be one, as in `7,5` or `2019,50`. So a paste is refused if two or
  more of its lines give numbers, some line gives exactly two, and none gives more. Write `7.5` or
  `2019: 50`. A paste of one line, or with a line of three or more numbers, is still a list, so
  `7,5` alone is drawn as 7 and 5. `1,200` is one number.
- The first line with a number is a title if it's like `Savings 2026`: a name that isn't a date, a
  space, and four bare digits from 1900 to 2099, with no colon or tab after the name. Two or more
  numbers have to follow, either with no names or all named by dates. The year isn't drawn, and
  you're told. A title over other named lines, such as `Jan 900`, is still read as a number.
- Once there's a drawing, a paste of only one number is refused, since it's probably a slip such as
  `hous 4`.

After a refusal, your old numbers, house and route are as they were.

| Say | To |
|-|-|
| `house 2500`, `house at 2500`, `put the house at 2500` | move the house. `house` alone puts it back |
| `fewer` | ask for fewer changes |
| `usual` | go back to his usual buses |
| `tickets` | list every bus of a long trip |
| `sample`, `sample sleep`, `sample tall` | try some other numbers |
| `help`, `quit` | |

A million numbers take under a second if the trip is short. Each bus adds a pass over the numbers,
so 100,000 numbers that need 50,000 buses take ten seconds or so for each search.

## What's proved

For any numbers and any house:
- Every ride in a planned trip is a stretch of the line, running forward. The first starts at the
  last number, each starts exactly where the one before ended, and the last ends at the house.
- He's only left waiting if there's no such route. Planning always ends, and never crashes.
- `fewer` finds a route with fewer buses, unless no route has fewer.
- The scale holds every number, puts each within half a dot of its true height, and never puts a
  bigger one below a smaller.
- Drawing a doodle never changes a character that the line is in.

For any conversation:
- Once there's a drawing, its numbers are never wiped, or replaced by a single number.
- The step that takes in a paste either refuses it, and leaves the numbers, the house and the route
  as they were, or makes a line of as many numbers as it was given. Setting a title aside takes the
  first number and no other. Gathering the numbers, and which pastes are refused, are only tested.

## What's only tested

Reading the paste and its dates, telling a title from a number, the commands, the remarks and
captions (including the nearest house that they suggest), and turning the numbers and the trip into
the finished picture. The tests read the dots back off the page, and check that every number has one
and that none strays from the true line.
