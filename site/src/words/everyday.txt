able
about
above
ace
ache
acid
acorn
act
actor
add
after
again
age
agent
ago
aid
aim
air
alarm
album
all
alone
along
also
and
angle
ankle
ant
any
ape
apple
apron
arch
area
arm
army
arrow
art
ash
aside
ask
ate
atlas
atom
attic
aunt
awake
away
baby
back
bacon
bad
badge
bag
bake
baker
bald
ball
ban
band
bang
bank
bar
bare
bark
barn
base
basin
bat
bath
bay
beach
bead
beak
beam
bean
bear
beard
beast
beat
bed
bee
beef
been
beer
beg
begin
bell
below
belt
bench
bend
bent
berry
best
bet
bid
big
bike
bill
bin
birch
bird
bit
bite
black
blade
blank
blend
block
bloom
blow
blue
board
boat
body
boil
bold
bolt
bone
book
boot
boots
bore
born
boss
both
bow
bowl
box
boy
brain
brave
bread
break
brick
bring
broad
brook
broom
brown
brush
bud
bug
build
bulb
bull
bump
bun
bunch
burn
bus
bush
busy
but
buy
cab
cabin
cable
cafe
cage
cake
calf
call
calm
came
camel
camp
can
canal
candy
cane
canoe
cap
cape
car
card
care
cargo
carry
cart
case
cash
cast
cat
catch
cave
cell
chain
chair
chalk
charm
chart
chase
chat
cheap
check
cheer
chef
chess
chest
chew
child
chill
chin
chip
choir
chop
chord
city
clam
clap
class
claw
clay
clean
clear
clerk
cliff
climb
clip
cloak
clock
close
cloth
cloud
clown
club
clue
coach
coal
coast
coat
cocoa
cod
code
coil
coin
cold
comb
come
comet
cone
cook
cool
copy
coral
cord
core
cork
corn
cost
cot
couch
count
cover
cow
crab
crack
craft
crane
crash
crate
cream
creek
crew
crisp
crop
cross
crow
crowd
crown
crumb
crust
cry
cub
cube
cup
cure
curl
curve
cut
cute
dad
daisy
dam
damp
dance
dare
dark
dart
dash
data
date
dawn
day
deal
dear
debt
deck
deep
deer
delay
den
dent
desk
dew
dial
diary
dice
did
diet
dig
dim
dine
dip
dirt
dish
ditch
dive
dock
does
dog
doll
dome
done
door
dose
dot
dove
down
doze
dozen
draft
drag
drain
draw
dream
dress
drew
drift
drill
drink
drip
drive
drop
drum
dry
duck
due
dug
dull
dump
dune
dusk
dust
duty
each
eagle
ear
early
earn
earth
ease
east
easy
eat
echo
edge
edit
eel
egg
eight
elbow
elf
elm
else
empty
end
enter
envy
equal
even
event
ever
exam
exit
extra
eye
face
fact
fade
fail
faint
fair
fake
fall
fame
fan
far
farm
fast
fat
fate
fear
feast
fed
fee
feed
feel
feet
fell
felt
fence
fern
ferry
few
field
fig
file
fill
film
fin
final
find
fine
fire
firm
first
fish
fist
fit
five
fix
flag
flame
flap
flash
flask
flat
flea
flew
flip
float
flock
flood
floor
flour
flow
flute
fly
foam
fog
foil
fold
folk
fond
food
fool
foot
for
fork
form
fort
four
fox
frame
free
fresh
frog
from
front
frost
fruit
fry
fuel
full
fun
fur
fuss
gain
gale
game
gap
gas
gate
gave
gear
gem
get
ghost
giant
gift
girl
give
glad
glass
globe
glove
glow
glue
goal
goat
gold
golf
gone
good
goose
got
gown
grab
grain
grand
grape
grass
gravy
great
green
grew
grid
grin
grip
group
grow
guard
guess
guest
guide
gulf
gull
gum
gust
gym
habit
had
hail
hair
half
hall
halt
ham
hand
hang
happy
hard
hare
harm
harp
has
hat
hate
have
hawk
hay
haze
head
heal
heap
hear
heart
heat
heavy
hedge
heel
held
hello
help
hen
her
herb
herd
here
hero
heron
hid
hide
high
hike
hill
him
hinge
hint
hip
hire
his
hit
hive
hold
hole
home
honey
hood
hoof
hook
hoop
hop
hope
horn
horse
hose
host
hot
hotel
hour
house
how
howl
hug
huge
hum
human
hunt
hurt
hush
hut
ice
icy
idea
idle
ill
inch
ink
inn
into
iron
item
its
ivy
jail
jam
jar
jaw
jazz
jelly
jet
jewel
job
jog
join
joke
joy
jug
juice
jump
junk
just
keen
keep
kept
key
kick
kid
kind
king
kiss
kit
kite
knee
knew
knife
knit
knock
knot
know
lab
label
lace
lack
lady
laid
lake
lamb
lamp
land
lane
lap
large
last
late
later
laugh
lava
law
lawn
lay
layer
lazy
lead
leaf
leak
lean
leap
learn
least
leave
led
leek
left
leg
lemon
lend
lens
less
let
level
lick
lid
lie
life
lift
light
like
lily
limb
lime
limp
line
linen
link
lion
lip
list
lit
live
load
loaf
loan
local
lock
lodge
loft
log
long
look
loop
lord
lose
loss
lost
lot
loud
love
low
luck
lucky
lump
lunch
lung
mad
made
magic
mail
main
make
male
mall
man
mango
many
map
maple
march
mark
marsh
mash
mask
mast
mat
match
mate
may
maybe
maze
meal
mean
meat
medal
meet
melon
melt
memo
men
mend
menu
mess
met
metal
mice
mild
mile
milk
mill
mind
mine
mint
miss
mist
mix
moan
moat
model
mole
money
month
mood
moon
moose
mop
more
moss
most
moth
motor
mouse
mouth
move
movie
much
mud
mug
mule
music
must
nail
name
nap
navy
near
neat
neck
need
nest
net
never
new
news
newt
next
nice
night
nine
nod
noise
none
noon
north
nose
not
note
novel
now
nurse
nut
oak
oar
oat
oath
oboe
ocean
odd
off
offer
often
oil
old
olive
once
one
onion
only
onto
open
opera
orbit
order
organ
other
otter
our
out
oval
oven
over
owe
owl
own
owner
pace
pack
pad
page
paid
pain
paint
pair
pal
pale
palm
pan
panda
panel
paper
park
part
party
pass
past
pasta
paste
pat
patch
path
pause
paw
pay
pea
peace
peach
peak
pear
pearl
pedal
peel
peg
pen
penny
pest
pet
petal
phone
photo
piano
pick
pie
piece
pier
pig
pile
pill
pilot
pin
pinch
pine
pink
pint
pipe
pit
pity
pizza
place
plain
plan
plane
plank
plant
plate
play
plot
plug
plum
plus
pod
poem
poet
point
poke
pole
pond
pony
pool
poor
pop
porch
pork
port
pose
post
pot
pound
pour
power
pray
press
price
pride
print
prize
proud
pub
pull
pump
pup
pure
purse
push
put
queen
quick
quiet
quilt
quit
quiz
race
rack
radio
raft
rag
rage
raid
rail
rain
raise
rake
ram
ramp
ran
rang
range
rank
rare
rash
rat
rate
raven
raw
ray
reach
read
ready
real
rear
red
reed
reef
relax
rent
reply
rest
rib
rice
rich
rid
ride
ridge
right
rim
ring
rinse
rip
ripe
rise
risk
river
road
roam
roar
roast
rob
robe
robin
robot
rock
rod
rode
role
roll
roof
room
root
rope
rose
rot
round
route
row
royal
rub
ruby
rude
rug
ruin
rule
ruler
run
rush
rust
sack
sad
safe
sage
said
sail
salad
sale
salt
same
sand
sang
sank
sat
sauce
save
saw
say
scale
scan
scar
scarf
scene
scone
scoop
score
scrap
sea
seal
seam
seat
see
seed
seek
seem
seen
self
sell
send
sent
set
seven
sew
shade
shake
shape
share
shark
sharp
she
shed
sheep
sheet
shelf
shell
shift
shin
shine
ship
shirt
shoe
shop
shore
short
shot
shout
show
shrub
shut
shy
sick
side
sigh
sight
sign
silk
sing
sink
sip
sir
sit
site
six
size
skate
ski
skill
skin
skip
skirt
sky
slam
slap
slate
sled
sleep
sleet
slice
slid
slide
slim
slip
slope
slot
slow
slug
small
smart
smell
smile
smoke
snack
snail
snake
snap
snore
snow
soak
soap
sock
soda
sofa
soft
soil
solar
sold
sole
solid
solo
some
son
song
soon
sore
sorry
sort
soul
sound
soup
sour
south
space
spade
spare
spark
speak
speed
spell
spend
spice
spill
spin
spoon
sport
spot
spy
stack
staff
stage
stair
stale
stamp
stand
star
stare
start
state
stay
steak
steam
steel
steep
stem
step
stew
stick
still
sting
stir
stone
stool
stop
store
stork
storm
story
stove
straw
study
such
sugar
suit
sum
sun
sung
sunny
sure
surf
swamp
swan
swap
sweep
sweet
swift
swim
swing
table
tag
tail
take
tale
talk
tall
tame
tan
tank
tap
tape
tar
tart
task
taste
tax
taxi
tea
teach
team
tear
tell
ten
tend
tent
term
test
text
than
thank
that
thaw
the
their
them
theme
then
there
they
thick
thin
thing
think
this
thorn
three
throw
thumb
tick
tide
tidy
tie
tied
tiger
tile
till
tilt
time
tin
tiny
tip
tired
title
toad
toast
today
toe
told
toll
ton
tone
too
took
tool
tooth
top
torch
torn
toss
total
touch
tour
tow
towel
tower
town
toy
trace
track
trade
trail
train
tram
trap
tray
treat
tree
trend
trial
trick
trim
trip
trout
truck
true
trunk
trust
truth
try
tub
tuba
tube
tug
tulip
tuna
tune
turn
twice
twig
twin
twist
two
type
ugly
uncle
under
undo
unit
until
upon
upper
use
used
user
usual
value
van
vase
vast
verb
very
vest
vet
view
vine
visit
voice
vote
wade
wage
wagon
wait
wake
walk
wall
wand
want
war
ward
warm
warn
was
wash
wasp
waste
watch
water
wave
wax
way
weak
wear
web
weed
week
well
went
were
west
wet
whale
what
wheat
wheel
when
where
which
while
whip
whisk
white
who
whole
why
wide
width
wife
wig
wild
will
win
wind
wine
wing
wink
wipe
wire
wise
wish
with
woke
wolf
woman
won
wood
wool
word
wore
work
world
worm
worn
worry
worth
wrap
wren
write
wrong
yacht
yard
yarn
yawn
year
yell
yes
yet
yoga
yolk
you
young
your
zebra
zero
zip
zone
zoo
zoom
