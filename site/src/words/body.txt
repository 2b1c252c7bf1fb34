abdomen ankle aorta appendix arch arm armpit artery back backbone beard belly bicep biceps bladder
blood body bone bosom bottom bowel brain breast brow bust butt buttock calf canine cell cheek chest
chin coccyx cochlea colon cornea cortex cranium cuticle digit dimple ear eardrum earlobe elbow eye
eyeball eyebrow eyelash eyelid face feet femur fibula finger fist flesh follicle foot forearm
forehead freckle gland groin gullet gum gut hair hand head heart heel hip humerus incisor instep
iris jaw jawbone joint jowl jugular kidney knee kneecap knuckle lap larynx lash leg lens lid
ligament limb lip liver lobe lung mandible marrow midriff molar mouth muscle mustache nail nape
navel neck nerve neuron nipple nose nostril organ ovary palate palm pancreas patella pelvis pharynx
pinkie pinky pore pupil radius retina rib ribcage rump sacrum saliva scalp scapula shin shinbone
shoulder sinew sinus skeleton skin skull sole spine spleen sternum stomach sweat tailbone tear teeth
temple tendon thigh thorax throat thumb thymus thyroid tibia tissue toe toenail tongue tonsil tooth
torso trachea tricep triceps trunk tummy ulna uterus uvula vein vertebra waist windpipe womb wrist
