Trip: Year 6 in the Lakes

Adults: Ms Okafor, Mr Hale, Priya, Tom, Sam
Group Foxes: Amara, Ben, Chloe, Dev, Elsie, Finn, Grace
Group Otters: Isla, Jack, Kofi, Lena, Mia, Noah, Omar, Poppy
Group Herons: Quinn, Rosa, Sid, Tia, Uma, Vik, Wren, Zain
Team Climbers: Ben, Grace, Kofi, Mia, Rosa, Vik
Team Miners: Everyone except Climbers
Team Sailors: Otters, Herons except Zain

Care Elsie: inhaler in the red bag
Care Kofi, Uma: no nuts
Role Lifeguard: Mr Hale
Role Driver: Mr Hale, Sam
Cover at Lake: Lifeguard
Cover by minibus: Driver

Ratio: 1:8
Ratio at Lake: 1:4
Ratio at Crag: 1:3

Travel School to Hostel: 1h30
Travel Hostel to Lake: 15 min
Travel Hostel to Forest: 20 min
Travel Hostel to Crag: 30 min
Travel Hostel to Mine: 30 min
Travel Lake to Forest: 25 min
Travel Crag to Mine: 20 min

Monday 14 June
10:00-11:30 Everyone from School to Hostel by coach with all
11:30-13:00 Everyone at Hostel with all: unpack, lunch
13:00-13:15 Foxes walk to Lake with Mr Hale, Tom
13:00-13:20 Otters walk to Forest with Priya
13:00-14:30 Herons at Hostel with Sam: map skills
13:15-14:40 Foxes at Lake with Mr Hale, Tom: canoeing
- Count buoyancy aids out and back in.
13:20-14:50 Otters at Forest with Priya: den building
14:30-14:50 Herons walk to Forest with Sam
14:40-16:05 Foxes at Lake with Mr Hale, Ms Okafor: rafts
14:50-16:00 Otters, Herons at Forest with Priya, Tom: trail
16:00-16:20 Otters, Herons walk to Hostel with Priya, Tom
16:05-16:20 Foxes walk to Hostel with Mr Hale, Ms Okafor
16:20-21:00 Everyone at Hostel with all: dinner, campfire
21:00-09:00 Everyone at Hostel with Ms Okafor, Priya, Tom

Tuesday 15 June
09:00-09:30 Climbers to Crag by minibus with Mr Hale, Sam
09:00-09:30 Miners to Mine by coach with Ms Okafor, Priya, Tom
09:30-11:40 Climbers at Crag with Mr Hale, Sam: abseiling
09:30-12:00 Miners at Mine with Ms Okafor, Priya, Tom: tour
11:40-12:00 Climbers to Mine by minibus with Mr Hale, Sam
12:00-13:00 Everyone at Mine with all: picnic
13:00-13:30 Everyone to Hostel by coach with all
13:30-16:15 Foxes at Hostel with Sam: postcards
13:30-13:45 Sailors walk to Lake with all except Sam
13:45-16:00 Sailors at Lake with all except Sam: dinghies
16:00-16:15 Sailors walk to Hostel with all except Sam
16:15-21:00 Everyone at Hostel with all except Tom: quiz
21:00-09:00 Everyone at Hostel with Mr Hale, Sam, Tom

Wednesday 16 June
09:00-09:20 Foxes, Otters walk to Forest with Priya, Tom
09:00-10:00 Herons at Hostel with Ms Okafor: room check
09:20-11:00 Foxes at Forest with Priya: bug hunt
09:20-10:40 Otters at Forest with Tom: archery
10:00-10:20 Herons walk to Forest with Mr Hale
10:20-11:00 Herons at Forest with Mr Hale: den building
10:40-11:00 Otters at Forest with Sam: snack
11:00-11:20 Everyone walks to Hostel with Priya, Tom, Sam
11:20-13:00 Everyone at Hostel with all: pack, lunch
13:00-14:30 Everyone to School by coach with all
- Parents collect from the hall.
