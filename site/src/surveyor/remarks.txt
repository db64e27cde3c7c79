ace Adequate.
act Natural.
add Does not add much.
age Under a minute.
ago Was a river.
aid None given.
aim Unclear.
air Directly above.
all Smaller than expected.
allow Permit required.
and Nothing further.
ant To scale.
any This one will do.
ape Copies other lakes.
area Length times width.
arm Length of.
art I am told.
ash Has gone out.
ask Please don't.
ate Past tense.
away Not very.
back Front is round the other side.
bad I have seen worse.
bag Unattended.
ban Swimming, for a start.
band Split up.
bank Closed.
bar Unlicensed.
barn Door left open.
bat Rain stopped play.
bath Cold.
bay Kept at.
beach Pebble.
bean Counted.
bear Surveyed quickly.
beat Off the beaten track.
bed At the bottom.
bee Busy. Call back.
beer Tested. It is not.
beg No need.
bend Formerly.
best Disputed.
bet Hedged.
bid No takers.
big It is not.
bin Collected Thursdays.
bird Flown.
bit Part of a larger one.
bite None all morning.
blue Correct.
boa A tight fit.
boat Not supplied.
book Overdue.
boots Full.
bore We have been compared.
bow No applause.
bowl Broadly correct.
box Ticked.
boy Will be boys.
bud May open.
bug Works as intended.
bull Surveyed from a distance.
bun Contains one current.
bus Two more due shortly.
but However.
buy No offers.
cab Will not go south of the river.
cafe There is no cafe.
cake None left.
calm So am I.
can Whether it should is another matter.
cap Fits.
car No parking.
case Closed.
cash Card only.
cat Indifferent. We got on.
chair Stacked.
chat I would rather not.
clear Fairly.
clock Right twice a day.
cloud Landed.
coach Parties not welcome.
coat Bring one.
cob Swan has been told.
cod Wrong sort of water.
coil Unwinding.
coin Wishes not honoured.
cold Yes.
cool I am no judge.
cot Do not rock.
cow It stared. I stared.
crab Approach sideways.
creed Believed to be wet.
cry Would only raise the level.
cub Mother is nearby.
cup Half empty.
cut Off.
dad Asked which road I took.
dam Would have helped.
damp An understatement.
dark After six.
dash No running.
day Long.
deal Not a big one.
deep It is not.
deer Oh.
den Occupied.
desk Cleared.
dew Overdone.
did It did.
dig No need now.
dim Not bright.
dip Not today.
ditch Unkind but fair.
dive Do not.
dog Has already been in.
done If only.
door Pull.
dot See map.
down Water usually is.
drain Blocked.
dream Not one of mine.
drink Boil first.
drip Has grown.
drop Several.
drum Hum.
dry Incorrect.
duck I did.
due Was expected sooner.
dug Not by me.
dull At last.
ear Water in it.
earn Has yet to.
east Of something.
easy For some.
eat Not advised.
echo Echo.
edge Goes all the way round.
eel Could not be held for questioning.
egg Runny.
elf Unverified.
elm Wet feet.
empty Full.
emu Unlikely to take off.
end It is not.
era Felt like one.
even Perfectly.
exit No exit.
eye Does not blink.
fact Checked.
fair To middling.
fall I meant to.
fan I would not say so.
far I walked.
fast Stationary.
fat Wide, we say.
fed By nothing now.
fee Waived.
few Fewer still on weekdays.
fig I could not give one.
file See under L.
fin Probably nothing.
fine It is fine.
fire Under control.
fish None.
fit Just.
fix Not broken.
flap No cause for one.
flat Confirmed by instrument.
flow Discontinued.
fly In my soup.
fog Could not find it.
foot Deeper than that.
for Purpose not given.
fork Take the left one.
form Complete in triplicate.
fox Denies everything.
free Worth it.
frog Kissed. No change.
fry Small.
full To the top.
fun None observed.
fur Clogs the outflow.
game I am working.
gap Mind it.
gas Liquid, on inspection.
gate Please close it.
gem Paste.
get I don't.
goat Ate my notes.
gold Panned.
gone Still here.
good Satisfactory.
great Not one of those.
gull Took my sandwich.
gum On my boot.
gym Joined. Never went.
had It has been.
half The other half is similar.
hall No coat hooks.
hallo No reply.
hallow Not consecrated.
ham Thinly sliced.
happy No data.
hard Only in winter.
harp I won't go on.
hat Mine is in there.
hate Too strong a word.
hay Will not dry.
hedge May or may not be a lake.
help None available.
hen Will not cross.
her Not his.
here Correct.
heron Also standing about.
hid Found it.
hill The opposite, in fact.
him Not that one.
hip Waders required.
his He can have it.
hit A modest one.
hoe Row not finished.
hole Filled.
home I would like to go.
hop Too wide to.
hope Shallow.
horn Do not sound.
hose Ban in force.
hot Tepid.
hotel Unbuilt.
hour Took one.
how Not established.
hug No, thank you.
hum Source not found.
human Mostly water.
hut Locked.
ice Melted.
icy Manner noted.
idea Not mine.
idle Like all of them.
ill Looks peaky.
ink Runs.
inn No room.
into Mind you don't fall.
its No apostrophe.
ivy Gaining on the sign.
jam Expect delays.
jar Lid stuck.
job It is one.
jog Walk.
joy Within normal limits.
jug No handle.
key Not to scale.
kid I do not.
kit Some assembly required.
lab Results pending.
lake Yes.
lamb Followed me here.
lamp Off.
land Incorrect.
lap It does.
large Medium.
last One can hope.
late Apologises for the delay.
law Applies here too.
lawn Keep off.
lay Of the land.
leak That is how it began.
led Astray.
leg Wet to the knee.
less Is less.
let Enquire within.
level Naturally.
lid Missing.
lie It is enormous.
life Pond, mostly.
like It is all right.
line Curved.
lip Stiff, upper.
lit Poorly.
lock Key is in the lake.
log Logged.
long Short.
look I have.
loop Closed.
lost Found.
lot It is not a lot.
love Steady on.
low As lakes tend to be.
lunch Missed.
mad Mildly put out.
magic Erosion.
main Minor.
man Overboard.
map Now out of date.
mast Rest of boat missing.
mat Says welcome. Ignore it.
may May not.
mean Average.
meat Origin unclear.
memo Circulated.
men Three, in a boat.
mess Not of my making.
met Once. Briefly.
mild Suits me.
mile Nowhere near.
milk Skimmed.
mine It is not.
mist Presumed present.
mole Has moved out.
moon No atmosphere.
mop Insufficient.
more Apparently.
moss Gathering.
most Not all.
moth Ate the first sign.
mud As advertised.
mug Unwashed.
name To follow.
nap Back in twenty minutes.
near Depends where you are.
neat No ice.
neck Pinched.
net Gross is larger.
new Still has the label on.
news None.
newt Work halted.
next Please.
nice I suppose.
nod I did, slightly.
not It is, though.
note Noted.
now Or later. It will keep.
nut May contain traces.
oak Give it time.
oar Just the one.
oat Thickens if stirred.
ocean No.
odd Even so.
off Smells it.
oil Does not mix.
old Formed just now.
one Of several.
open All hours.
our The council's.
out Back soon.
oven Not preheated.
over Not quite.
owl Awake, apparently.
own Keeps to itself.
pad Frog not included.
pal Acquaintance.
pan Left to soak.
park You cannot.
party Nobody came.
pat Watch your step.
path Submerged.
pay And display.
pea Felt through twenty mattresses.
pen Leaks.
pet Do not feed.
pie Roughly three across.
pier Reviewed.
pig Content.
pin Heard to drop.
pinch That is how.
pine I do not.
pint Rather more.
pit Flooded.
plain Suits it.
plan There was none.
plug Do not pull.
pond Promoted.
pool No lifeguard.
pop Gone flat.
pot Watched. Did not boil.
pub Sadly not.
put Staying.
quiet My favourite, marginally.
quit Considered it.
rain Adds little.
rake Found it the usual way.
ram Do not turn your back.
rat Smelled.
raw Boil first.
rear Much like the front.
red It is blue.
reed There is one.
rest Chance would be a fine thing.
rice Rinsed.
ring No signal.
rip Mild.
ripe Stand upwind.
river Retired.
road Closed.
rock Does not.
room No view.
rose And then fell.
rot Set in.
row Keep it down.
rug Things swept under it.
rum A bit.
run Does not, any more.
sad Bearing up.
safe Within reason.
salt Fresh.
same As the last.
sand It is in everything.
sat I was not permitted to.
saw I came. I measured.
say Hard to.
sea Overstated.
seat Wet.
see I have.
seed Not expected to grow.
set Not yet.
sew Frayed at one end.
shall Probably won't.
shallow Accurate.
she Declined to comment.
shed Contains half a mower.
ship Would not fit.
shoe Left.
shop No gift shop.
show Nothing to see.
shy Do not stare.
sigh Quite.
sign This is it.
sink Things do.
sip I wouldn't.
sit No bench.
six I count one.
size Regular.
ski Too level.
sky Reflected only.
slam Close quietly.
sleep Do not disturb.
slow No hurry.
slug Arrived before I finished.
small As expected.
smile Not on duty.
snail Overtook the paperwork.
snow Formerly.
soap Slipped in.
sock Wet.
sold Subject to survey.
son Takes after the river.
song No second verse.
sop Offered.
sorry It happens.
soup Thin.
spy An ordinary lake.
star One out of five.
start It is one.
storm Teacup nearby.
sum Of its parts.
sun Not today.
swan Hostile.
swim At your own expense.
tale Short.
tan Unlikely.
tap Left running.
tape Mine was too short.
tar Slow to ripple.
tart A little sharp.
tax Deductible.
tea Weak.
team It is just me.
tear Not mine.
ten Out of a hundred.
test Passed, narrowly.
that Not this.
the Definite.
this That.
tide None.
tie Optional.
time Passes.
tin Does what it says.
tip Not expected.
toad In the hole.
toast Soggy.
toe Dipped. Withdrawn.
ton Several.
too Also.
top Is the wet side.
tour That was it.
toy Batteries not included.
train Replacement lake service.
tree Stump.
try I do.
tub No plug.
tuba Drained twice daily.
two There is only one.
use None found.
van Mine. Stuck.
vase Chipped.
vet Will see it Tuesday.
view Obstructed by sign.
wait I did.
war Quiet at present.
warm Suspiciously.
was Still is.
water Contains same.
wave I did not wave back.
way In the.
wee No comment.
weed A lake in the wrong place.
well Wider than most.
wet Confirmed.
whale Would have noticed.
who Nobody I know.
why Not my department.
wide Fairly.
wig Thought it was an otter.
wild Tame.
win Let us not get carried away.
wine Still water.
wish Denied.
word It is one.
work Ongoing.
yam Starchy.
yawn Excuse me.
yes If you insist.
yet Not.
you Are here.
zero Facilities.
zoo One duck.
