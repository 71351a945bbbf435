a able abort abound about above ace ache acre act add afraid after again age ago agree ahead aid aim
air airport alarm alive all allow almost alone along aloud already also always am amount an and
anger angry another answer any anyone apart apology are area arm army around art as ash ask asked
asleep at ate attic aunt auto avail awake away awe back bad badge bag bail bait bake baked ball ban
band bang bank bar bark barn base bash bass bay be beach bead beam beat because been before beg
begin behind being believe bell belt bench bend bent best bet better bib bid big bike bill bin
birthday bit black blank blew block bloom blow blue board boast boat bob body bog boil bold bolt
bond bone book booked boom boost boot boots born borrow boss both bottle bought bout bow bowl box
boy boys brain brake brave break brick bring broke broken broom brother brown brush bud build bulb
bump bunch bus bush bust busy but buy by bye cab cafe cake call called calm came camp can cane cap
cape car card care carry cart case cash cast catch cause cave cent chain chair chalk chance change
chant charge chase chat check cheer chest child chin choice chore city clap class clay clean clear
clip clock close cloth cloud club clue coal coast coat code coin cold color comb come cone cook cool
cope copy cord core cork cost cot couch could count cover cozy crack crash crate crew cried cross
crowd cry cup cure curl cut dad daily dam damp dare dark dart dash data date dawn day days deal debt
deck deed deep den dent desk detail dew dial dice did diet dig dime dine diner dire dirt dirty dish
dive do dock doctor does doll dome done door dose doses dot doubt down doze drag drain drank draw
dream dress drew drill drink drip drive drone drop drove drum dry dude due dug dune dusk dust duty
dye each ear early earn earth ease east easy eat eaten edge eight either elbow elf else email empty
end enjoy enough enter era error even evening ever every ex excuse exit eye eyes face fact fad fade
fail faint fair faith fall false fame family fan far fare farm fast fat fate father fault faulty
favor fax fed fee feed feel feet fell felt fence fern ferry few field file fill film fin find fine
fir fire firm first fist fit five fix flag flame flat flaw fled flew flip float floor flow flower
fly foam foe fog fold folk fond font food foot for forget forgive forgot fork form fort forty
forward found four frail free fresh friend fright from front frost frown fuel full fun fund funny
fuse fuss gag gain gale game gap garden gate gave gaze gear gel gem get giant gift gig girl give
given glad glance glass glove glow glue gnome go goal going gold golf gone good got gown grab grade
grain grand grant grass grate gray great green greet grew grid grill grin grip groan groom ground
group grove grow grown guard guess guest guilt gust gut guy gym had hail hair half hall halt hand
handy hang happen happy hard hardy harp has hat have hay he head heal heap hear heard heart heat
heavy heel held hello help hem her herd here hero hey hi hid hide high hike hill him hint hip hippy
hire his hiss hit hive hold hole home honest hood hook hooked hoop hop hope horn hose hoses host
hotel hour house hover how huge hum hung hunt hurry hurt hush hut i ice icy idea idle if ill in inch
ink inn into iron is it itch item its ivy jab jar jaw jet jig job jog join joke joy jug jump jury
just keel keen keep keg kept key keys kick kid kin kind king kit kite knee knew knit knock knot know
lab lack lad lady lag laid lake lame lamp land lane lap large lash last late later laugh law lawn
lay lead leaf leak lean leap learn lease least leave led left leg lend lent less let letter lid lie
lied life lift light like liked limp line link lint lip list listen lit little live load loan lock
locked lodge loft log lone long look looked loom loop looped loose lord lore lorry lose loses loss
lost lot loud love loved low luck lucky lump lung lush mad made magic maid mail main make male mall
man mane many map march mark mask mass mast mat match mate math matter may maybe maze me mean means
meant meet melt memo men mend menu mess messed messy met might mild mile mill mime mind mine minute
miss missed mist mistake misted mix moat mock mode model moist mold mom money month mood moon moor
mop mope more morning moss most mother motor mouth move movie mow much muck mud mug mulch music must
mute my myself nab nail name nap near neat neck need neither net never new news next nice night nil
nine nip no nod noise noises none noon nope nor north nose noses not note notes nothing now numb nun
nurse oak oar odd ode of off offer office often oh oil okay old on once one ones only onto oops open
opt or orb order ore other ouch ounce our ours out oven over owe own owns pace pack pad page paid
pail pain paint pair pal pale palm pan pane pant paper park parry part partly parts party pass past
pat patch path pause pay peace peak peel peer peg pen penny people perk phone photo piano pick piece
pier pile pill pin pine pink pint pipe pit pity place plain plan plane planet plank plant play plea
plead please pleased pleat plug pod poem poet point poke pole pond pool poor pop pore pose poses
post pot pour pout power pray press pretty price pride prize promise proud pub pull pump pun pure
purse push put quack queen quest quick quiet quilt quit quite quiz quote race rack rad radio raft
rag rail rain raise rake ramp ran rang rank rant rap rare rash rate rather raw ray reach read ready
real really rear red reel regret rent reply rest retail rib rich rid ride rig right rim ring rip
ripe rise rises risk river road roam roar robe robes robot rock rod rode role roles roll roof room
root rope ropes rose roses rosy round route rover row rub rude rug rule run rune rung rush rust rut
sack sad safe sag said sail sale same sand sane sang sank sap sat save saw say scar scare school
score sea seat see seed seem seen self sell send sent set seven sew shade shake shall shame shape
share sharp she shed shelf shell shine ship shirt shock shoe shoes shop shore short shot should
shout show shy sick side sigh sign silk silly since sing sink sip sir sister sit site six size ski
skin skip sky slam slant slap sled sleep slid slide slim slip slot slow sly small smart smile smoke
smother snap snow so soak soap soar sob sock socks sod sofa soft soggy soil sold sole some son song
soon soot sore sorrow sorry sort soul sound south spa space spare speak speech spell spend spent
spill spin spit spoon sport spot star start state stay step stick still stir stone stood stop store
storm story street stuck study such suit sum sun sunny sure surf surly swap sweet swim tab table tag
tail take tale talk tall tame tan tank tap tape tar task taste tax taxi teach team tear tee teeth
tell ten tend tent term test text than thank thanks that thaw the their them then there these they
thick thin thing think third this thorn those though thought three threw throw thud thumb tick tide
tidy tie tied tile till tilt time tin tiny tip tire tired to toast today toe toes told toll tomorrow
ton tone tonight too took tool tooth top tore torn toss tot touch tough tour tow towel tower town
toy track trade trail train tray tread tree trend trick tried trim trip truck true trust truth try
tub tube tug tune turn twice twig twin twist two type typo typos uncle under undo unit until up upon
upset urge urn us use used van vase vast vat vent verb very vest vet via view visit voice vote vow
wad wade wag wage wail wait wake walk wall wand want ward warm warn warp was wash waste watch water
wave wax way we weak wear web wedding weed week weep well went wept were west wet what wheel when
where which while whip white who whole why wide wig wild will wilt win wind window wing winner wipe
wire wise wish wit with wok woke woman won wood wool word wordy wore work world worn worry worse
worth would wove wow wrap wreck write wrong wrote yap yard yarn yeah year yell yes yet you young
your yours youth zap zero zest zip zone zoo zoom
