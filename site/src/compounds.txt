air: bag drop field head line lock mail ship time way | bed boat play side
arm: band chair | hole lock
back: board door drop fire hand light road side water yard | field line room
bag: pipe | worm
ball: room
band: | box
bath: house room water | time
bed: pan post room side time | head rail
bell: | bird
bird: bath house | life
board: room walk
boat: house yard
book: case mark shop worm | bag work
bow: | head line
box: | fish wood
cake: walk
camp: fire
card: board
case: book work
cat: fish walk | bird boat tail
coat: tail | room
cup: board cake
day: dream light time | bed book mark room side work
dog: fish house wood
door: bell step way | post yard
dream: boat land | time
ear: mark worm | drop hole
egg: cup head shell
eye: ball | cup drop hole line wall
fall: back
farm: hand house land yard | work
field: work | house stone
fire: arm ball fly house light place side storm wall wood work | bird boat box dog stone water
fish: cake tail | eye line way
fly: paper wheel | way
foot: ball fall hill note step work | bath board light way
gate: house post way
hair: ball band line pin
hand: bag ball book rail | bell wheel work
head: band board lamp land light line lock room stone way wind work | pin ship wall water
hill: side top
home: land room town work | place
horse: back fly hair play shoe | box tail
house: boat fly work | cat coat room top
key: board card hole note stone
lamp: light post
land: fall line mark | side
life: boat line time | work
light: house | box ship
lock: step | box
mail: bag box room | boat
mill: stone | wheel work
moon: light stone walk | bow fish
night: fall life light time
note: book paper | card case
pan: cake | fish pipe
paper: back work | board
pin: ball head hole wheel | tail worm
pipe: line | fish work
play: back book house room time | field land
post: box card mark | bag hole
pot: hole
rail: road way | bed bird card head yard
rain: bow coat drop fall storm water
road: house side way work | bed
sand: bag box paper stone storm | fly hill worm
sea: bed bird board horse shell side wall water | way
shell: fish | fire
ship: yard | board worm
shoe: box
side: arm board line step walk | band light wall
sky: light line | box walk way
snow: ball board drop fall shoe storm | bird cat field line
star: board fish light ship | gate
stone: fish fly wall work
storm: | water
sun: bed day fish lamp light room | bath bird dog stone
table: top | land side
tail: coat gate light pipe wind | back board
tea: bag cake cup house pot room time | shop
time: line table | card
top: coat side | line
town: home house ship
walk: way
wall: paper | board eye
water: bed fall hole line mark side way wheel | bird mill
way: side | mark
wheel: chair horse house
wind: bag fall mill pipe storm
wood: land shop wind work worm | yard
work: book day horse house place room shop top | bag boat box table time
worm: hole wood
yard: work | arm bird
