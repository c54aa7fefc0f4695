act add adz aft all amp and ant any app apt arc ark arm art ash ask asp awl bad bag ban bar bat bay
bra cab cad cam can cap car cat caw dab dad dam day fad fan far fat fax gab gag gal gap gas gay had
hag ham has hat hay jab jam jar jaw jay lab lad lag lap law lax lay mad man map mar mat maw max may
nab nag nap nay pad pal pan pap par pat paw pay rag ram ran rap rat raw ray sac sad sag sap sat saw
sax say spa tab tad tag tan tap tar tax van vat wad wag wan war was wax way yak yam yap yaw zap
acts adds alms amps ants arch arcs arms army arts asks baby back bags bald balk ball balm band bang
bank bans barb bard bark barn bars bash bask bass bath bats bawl bays blab brag bran brat bray cabs
calf call calm camp cans cant caps card carp cars cart cash cask cast cats chap char chat clad clam
clan clap claw clay crab crag cram dabs dads daft damp dams dank dark darn dart dash dawn days drab
drag dram draw fact fads fall fang fans farm fast fawn flag flak flan flap flat flaw flax flay fray
gags gall gang gaps garb gash gasp gawk glad gnat gnaw grab gram gray hack half hall halt hams hand
hang hard hark harm harp hash hats hawk hazy jabs jack jamb jams jars jaws jazz labs lack lacy lads
lady lamb lamp land lank laps lard lark lash lass last lawn laws lays lazy mall malt many maps mark
mart mash mask mass mast math mats naps navy pack pact pads pall palm pals pang pans pant park part
pass past path pats pawn paws pays plan play pram pray rack raft rags ramp rams rang rank rant raps
rapt rash rasp rats rays sack salt sand sang sank sash saws says scab scam scan scar sham slab slag
slam slap slat slay snag snap span spar spat stab stag star stay swab swam swan swap swat sway tabs
tack tact tags talc talk tall tamp tang tank taps tarp tart task than that thaw tram trap tray vans
vary vast vats waft wags walk wall wand want ward warm warn warp wars wart wary wash wasp watt wavy
waxy ways wham what wrap yank yaps yard yarn yawn
angry badly banks batch black bland blank blast brand brash brass brawl brawn camps candy cards
carry catch chaff chalk champ chant charm chart chasm clamp clang clank clash clasp class crack
craft cramp crank crash crawl crazy daddy dandy draft drank drawl drawn dwarf fancy flank flash
flask frank gland glass graft grand grant graph grasp grass gravy hands handy happy hardy harsh
hasty hatch lamps lanky latch march marry marsh match nasty party patch plank plant prank prawn
psalm rally ranch sandy scalp scamp scant scarf scary scram scrap shack shaft shall shank shark
sharp shawl slack slang slant slash smack small smart smash snack snarl spank spark spawn splat
sprat spray stack staff stalk stall stamp stand stank stark stars start stash strap straw stray
swamp swarm tacky tally tasty thank track tract tramp trash trawl twang waltz watch whack wharf
wrath yacht

bed beg bet den dew ebb egg elf elk elm end err fed fen few fez gel gem get hem hen her hew hex hey
jet keg ken key led leg let men met net new peg pen pep per pet pew red ref rep rev set sew she ten
the vet vex web wed wet yen yes yet yew zen
beck beds begs bell belt bend bent best bets bled blew bred brew cell cent chef chew crew debt deck
deft defy dell dens dent deny desk dewy drew edgy eggs elms ends envy etch fell felt fend fern fled
flew flex fret gems gent germ gets grew grey heck heft held hell helm help hemp hens herb herd hers
jerk jest jets kegs kelp kept keys knew left legs lend lens lent less lest lets levy meld melt mend
mesh mess neck nest nets news newt next peck pegs pelt pens pent perk perm pert pest pets pews prep
prey reds rely rend rent rest sect self sell send sent sets sewn shed skew sled slew sped spew stem
step stew tech tell tend tens tent term tern test text them then they trek vend vent verb very vest
vets webs weld well welt wend went wept west when whet whey wren yell yelp zest
belch belly bench berry berth blend bless check chess chest clerk crept cress crest depth dregs
dress dwell dwelt empty entry ferry fetch fleck flesh fresh jelly jetty knelt mercy merry messy
penny perch pesky petty press shelf shell shred shrew slept smell smelt speck spell spelt spend
spent stern strew swell swept tempt tenth theft trend welsh wreck wrest

bib bid big bin bit did dig dim din dip fib fig fin fir fit fix gig gin hid him hip his hit icy ilk
ill imp ink inn irk its ivy jib jig kid kin kit lid lip lit mid mix nib nil nip nit pig pin pip pit
rib rid rig rim rip sin sip sir sit six ski tic tin tip vim wig win wit yip zip
bids bilk bill bind bins bird bits blip brim chin chip city clip crib digs dill ding dint dips dirk
dirt disc dish disk drip fibs figs fill film find fins firm firs fish fist fits fizz flip flit gift
gigs gild gill gilt gird girl gist glib grid grim grin grip grit hick hill hilt hind hint hips hiss
hits idly iffy imps inch inks inky inns itch jigs jilt jinx kick kids kill kiln kilt kind king kink
kiss kith kits knit lick lids lift lilt lily limb limp link lint lips lisp list mild milk mill mind
mink mint minx miss mist mitt nibs nick nigh nips pick pigs pill ping pink pins pint pips pith pits
pity prig prim ribs rich rick riff rift rigs rill rims rind ring rink rips risk shim shin ship sick
sift sigh sign silk sill silt sing sink sins sips sits skid skim skin skip skis skit slid slim slip
slit snip spin spit stir swig swim thin this tick tidy tiff till tilt ting tins tint tiny tips trim
trip twig twin twit whim whip whir whiz wick wigs wild will wilt wily wimp wind wing wink wins wiry
wish wisp with wits writ zinc zing zips
birch birds birth blimp blind blink bliss blitz brick bring brink brisk chick child chill chirp
click cliff climb cling clink crisp dirty ditch dizzy drift drill drink fifth fifty fight filth
finch first fishy flick fling flint flirt frill frisk gifts girth glint grill grind hills hitch
light might milky minty mirth misty night ninth pinch pitch prick print prism right rings risky
shift shiny shirk shirt sight silky silly sixth sixty skiff skill skimp skirt slick slimy sling
slink smirk smith sniff spicy spill spiny split sprig stick stiff still stilt sting stink stint
strip swift swing swirl swish thick thing think third tight trick trill twirl twist which whiff
whirl whisk width windy witch witty wring wrist

bob bog bop bow box boy cob cod cog con cop cot cow coy doc dog don dot fob fog fop for fox fro gob
god got hob hod hog hop hot how job jog jot joy lob log lop lot low mob mod mom mop mow nod nor not
now odd off oft old opt orb owl own pod pop pot pow pox pro rob rod rot row sob sod son sop sow soy
tog ton top tot tow toy two vow who wok won wow yon
blob bloc blog blot blow bobs body bogs bold bolt bomb bond bony born boss both bowl bows boys brow
chop chow clod clog clot cogs cold colt comb cops copy cord cork corn cost cosy cots cows cozy crop
crow dock doff dogs doll dolt dorm dots down drop flog flop flow fogs fold folk fond font ford fork
form fort fowl foxy frog from glob glow gods gold golf gong gory gosh gown grog grow hogs hold holy
honk hops horn host howl jobs jogs jolt joys knob knot know lock loft logs loll long lord loss lost
lots mobs mock mold monk mops morn moss most moth mown nods norm nosy odds only orbs owls owns plod
plop plot plow ploy pods poll pomp pond pony pops pork port posh post posy pots prod prom prop prow
robs rock rods roll romp rosy rots rows shod shop shot show slob slog slop slot slow smog snob snow
sobs sock soft sold song sons sort sown spot stop stow told toll tomb tons tops torn toss tots town
toys trod trot volt vows whom wolf womb word work worm worn yolk
block blond blown broth brown chomp chord clock cloth clown crock croft cross crowd crown dowdy
droll drown flock floss flown foggy folly forth forty frock frond front frost froth frown ghost
glory gloss gross growl grown hobby holly jolly knock knoll known lobby lofty lorry lowly month
mossy north notch poppy porch prong prowl proxy rocky rowdy scoff scold scorn scowl shock short
shown sloth smock snort snowy songs sorry sport stock stomp stony stork storm story sword sworn
thorn throb throw tongs torch troll words wordy works world worry worst worth wrong

bud bug bum bun bus but buy cub cud cup cur cut dub dud dug dun flu fun fur gnu gum gun gut guy hub
hug huh hum hut jug jut lug mud mug mum nub nun nut pub pug pun pup pus put rub rug rum run rut sub
sum sun sup tub tug tux ugh ups urn yum yup
buck buds buff bugs bulb bulk bull bump bung bunk buns bunt burn burp burr bury bush busk bust busy
buys buzz chug chum club crux cubs cuff cull cult cups curb curd curl curt cusp cuts drub drug drum
duck duct duds dull duly dumb dump dung dunk dusk dust duty flub flux full fund funk furl furs fury
fuss fuzz glum glut grub gulf gull gulp gums gunk guns gush gust guts guys hubs huff hugs hulk hull
hump hums hung hunk hunt hurl hurt hush husk huts jugs jump junk jury just luck lull lump lung lurk
lush lust much muck muff mugs mull murk mush musk must mutt null numb nuns nuts plug plum plus pubs
puck puff pugs pull pulp pump punk puns punt puny pups purl purr push puts putt rubs ruby ruff rugs
rump rung runs runt rush rusk rust ruts scud scum shun shut slug slum slur smug snub snug spud spun
spur stub stud stun such suck suds sulk sump sums sung sunk suns surf thud thug thus tubs tuck tuft
tugs turf turn tusk ugly urns yuck
bluff blunt blurb blurt blush brunt brush buddy bulky bully bumpy bunch bunny burly burnt burst
bushy chuck chunk churn cluck clump clung crumb crush crust curly curry drums drunk dummy dusky
dusty fluff flung flush funny furry fussy fuzzy gruff grump grunt gulch gully gusty hunch hurry
husky hutch jumpy lucky lumpy lunch lurch muddy mulch mummy munch murky musty pluck plumb plump
plush punch puppy putty rusty scrub scuff shrub shrug skulk skull skunk slump slung slurp slush
spurn spurt strum strut stuck study stuff stump stung stunt sulky sunny thumb thump truck trump
trunk trust truth tummy
