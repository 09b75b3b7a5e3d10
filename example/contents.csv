work,chapter,title,from,to,opening,decided
refuge,,སྐྱབས་འགྲོ་སེམས་བསྐྱེད།,ka:1b,,སངས་རྒྱས་ཆོས་དང་ཚོགས་ཀྱི,
heart,,ཤེས་རབ་སྙིང་པོ།,ka:1b,,རྒྱ་གར་སྐད་དུ,
heart,1,གླེང་གཞི།,ka:3,,འདི་སྐད་བདག་གིས་ཐོས་པ,
heart,2,སྔགས།,kha:1,,དེ་ལྟ་བས་ན,
four,,ཚད་མེད་བཞི།,kha:2a,,སེམས་ཅན་ཐམས་ཅད,
